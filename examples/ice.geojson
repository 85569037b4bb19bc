{"type":"FeatureCollection","features":[
{"type":"Feature","properties":{},"geometry":{"type":"Polygon","coordinates":[[[403050,5106000],[403025,5105900],[403000,5105800],[402900,5105775],[402800,5105750],[402700,5105775],[402650,5105700],[402650,5105575],[402675,5105475],[402700,5105375],[402725,5105275],[402800,5105225],[402875,5105175],[402950,5105125],[403050,5105150],[403150,5105125],[403250,5105100],[403275,5105050],[403225,5104975],[403175,5104900],[403200,5104800],[403250,5104775],[403350,5104750],[403400,5104675],[403450,5104600],[403525,5104550],[403625,5104575],[403675,5104650],[403675,5104775],[403650,5104875],[403675,5104975],[403750,5105025],[403700,5105100],[403625,5105150],[403625,5105275],[403675,5105350],[403700,5105450],[403750,5105525],[403800,5105600],[403825,5105700],[403825,5105775],[403750,5105725],[403700,5105650],[403675,5105550],[403625,5105475],[403575,5105400],[403500,5105350],[403400,5105325],[403300,5105300],[403225,5105250],[403125,5105225],[403025,5105200],[403000,5105250],[403050,5105325],[403100,5105400],[403100,5105475],[403050,5105550],[403050,5105625],[403125,5105675],[403125,5105750],[403100,5105850],[403125,5105950],[403150,5106000],[403050,5106000]]]}},
{"type":"Feature","properties":{},"geometry":{"type":"Polygon","coordinates":[[[401725,5105800],[401725,5105725],[401775,5105650],[401850,5105600],[401900,5105525],[401950,5105450],[402000,5105375],[402050,5105300],[402025,5105250],[401975,5105175],[402000,5105075],[402075,5105025],[402150,5104975],[402225,5104975],[402300,5105025],[402375,5105075],[402475,5105100],[402550,5105150],[402575,5105250],[402525,5105325],[402450,5105375],[402375,5105425],[402275,5105450],[402200,5105500],[402125,5105550],[402025,5105575],[401950,5105625],[401900,5105700],[401825,5105750],[401725,5105775],[401725,5105800]]]}},
{"type":"Feature","properties":{},"geometry":{"type":"Polygon","coordinates":[[[402700,5105050],[402625,5105000],[402525,5104975],[402475,5104900],[402425,5104825],[402450,5104725],[402425,5104625],[402350,5104575],[402250,5104550],[402200,5104475],[402100,5104450],[402025,5104450],[402025,5104525],[402050,5104625],[402125,5104675],[402175,5104750],[402075,5104775],[401975,5104800],[401900,5104750],[401875,5104650],[401875,5104575],[401900,5104475],[401900,5104350],[401875,5104300],[401825,5104225],[401800,5104125],[401750,5104050],[401675,5104000],[401575,5103975],[401450,5103975],[401350,5103950],[401275,5104000],[401225,5103925],[401125,5103900],[401125,5103825],[401200,5103875],[401300,5103900],[401425,5103900],[401525,5103875],[401650,5103875],[401775,5103875],[401850,5103825],[401975,5103825],[402100,5103825],[402050,5103900],[401925,5103900],[401825,5103925],[401825,5104000],[401875,5104075],[401925,5104150],[402000,5104200],[402050,5104275],[402125,5104325],[402225,5104350],[402325,5104375],[402425,5104350],[402500,5104300],[402625,5104300],[402700,5104350],[402800,5104325],[402875,5104275],[402950,5104225],[403025,5104275],[403075,5104350],[403125,5104425],[403200,5104475],[403250,5104550],[403300,5104625],[403225,5104675],[403125,5104700],[403075,5104775],[403050,5104825],[403025,5104925],[402950,5104975],[402850,5105000],[402750,5105025],[402700,5105050]]]}},
{"type":"Feature","properties":{},"geometry":{"type":"Polygon","coordinates":[[[404250,5104975],[404175,5104925],[404125,5104850],[404075,5104775],[404000,5104725],[403875,5104725],[403825,5104650],[403750,5104600],[403700,5104525],[403700,5104500],[403775,5104500],[403825,5104425],[403900,5104375],[404000,5104350],[404100,5104375],[404175,5104425],[404250,5104475],[404200,5104550],[404175,5104650],[404150,5104750],[404225,5104800],[404300,5104850],[404275,5104950],[404250,5104975]]]}},
{"type":"Feature","properties":{},"geometry":{"type":"Polygon","coordinates":[[[401675,5104950],[401625,5104875],[401550,5104825],[401500,5104750],[401450,5104675],[401425,5104575],[401400,5104475],[401375,5104375],[401300,5104325],[401275,5104225],[401225,5104150],[401300,5104200],[401375,5104250],[401450,5104300],[401500,5104375],[401550,5104450],[401600,5104525],[401625,5104625],[401675,5104700],[401750,5104750],[401800,5104825],[401775,5104925],[401675,5104950]]]}},
{"type":"Feature","properties":{},"geometry":{"type":"Polygon","coordinates":[[[403500,5104475],[403400,5104450],[403300,5104425],[403225,5104375],[403175,5104300],[403175,5104225],[403225,5104150],[403200,5104100],[403125,5104100],[403025,5104125],[402950,5104175],[402850,5104150],[402825,5104050],[402800,5103950],[402800,5103825],[402750,5103750],[402725,5103650],[402700,5103550],[402650,5103475],[402600,5103400],[402550,5103325],[402600,5103350],[402675,5103400],[402750,5103450],[402850,5103475],[402875,5103575],[402925,5103650],[403000,5103700],[403050,5103775],[403125,5103825],[403175,5103900],[403150,5103950],[403175,5104000],[403250,5103950],[403300,5103875],[403400,5103850],[403500,5103825],[403550,5103750],[403550,5103625],[403475,5103575],[403375,5103550],[403300,5103500],[403225,5103450],[403325,5103425],[403375,5103350],[403375,5103275],[403450,5103275],[403425,5103375],[403475,5103450],[403550,5103500],[403625,5103550],[403725,5103575],[403800,5103575],[403900,5103600],[403900,5103725],[403850,5103700],[403750,5103675],[403725,5103675],[403725,5103800],[403825,5103825],[403900,5103825],[403950,5103900],[403975,5104000],[403950,5104100],[403875,5104150],[403775,5104125],[403725,5104200],[403700,5104300],[403650,5104375],[403575,5104425],[403500,5104475]]]}},
{"type":"Feature","properties":{},"geometry":{"type":"Polygon","coordinates":[[[404650,5104175],[404575,5104125],[404475,5104100],[404375,5104075],[404300,5104025],[404200,5104000],[404175,5103950],[404200,5103850],[404200,5103725],[404275,5103725],[404375,5103750],[404450,5103750],[404475,5103850],[404525,5103925],[404575,5104000],[404625,5104075],[404675,5104150],[404650,5104175]]]}},
{"type":"Feature","properties":{},"geometry":{"type":"Polygon","coordinates":[[[405500,5103825],[405450,5103750],[405400,5103675],[405350,5103600],[405350,5103525],[405300,5103450],[405300,5103375],[405350,5103300],[405425,5103250],[405500,5103300],[405500,5103425],[405500,5103550],[405500,5103675],[405500,5103800],[405500,5103825]]]}}
]}
