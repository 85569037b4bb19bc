{"type":"FeatureCollection","features":[
{"type":"Feature","properties":{},"geometry":{"type":"Polygon","coordinates":[[[403850,5106000],[403825,5105900],[403825,5105775],[403775,5105700],[403825,5105675],[403900,5105725],[404000,5105750],[404050,5105775],[404075,5105875],[404150,5105875],[404225,5105825],[404275,5105850],[404300,5105950],[404275,5106000],[404150,5106000],[404025,5106000],[403900,5106000],[403850,5106000]]]}},
{"type":"Feature","properties":{},"geometry":{"type":"Polygon","coordinates":[[[405350,5106000],[405300,5105925],[405350,5105850],[405350,5105775],[405300,5105700],[405250,5105625],[405175,5105575],[405125,5105500],[405100,5105400],[405075,5105300],[405050,5105200],[405050,5105075],[404975,5105025],[405000,5104925],[404950,5104850],[404900,5104775],[404850,5104700],[404825,5104600],[404850,5104550],[404900,5104625],[404950,5104700],[405000,5104775],[405050,5104850],[405100,5104925],[405150,5105000],[405200,5105075],[405275,5105125],[405350,5105175],[405375,5105275],[405425,5105350],[405475,5105425],[405500,5105525],[405450,5105500],[405375,5105450],[405300,5105400],[405300,5105425],[405375,5105475],[405425,5105550],[405475,5105625],[405500,5105725],[405500,5105850],[405500,5105975],[405500,5106000],[405400,5106000],[405350,5106000]]]}},
{"type":"Feature","properties":{},"geometry":{"type":"Polygon","coordinates":[[[401900,5103100],[401825,5103050],[401750,5103000],[401700,5102925],[401700,5102800],[401650,5102725],[401600,5102650],[401575,5102550],[401525,5102475],[401475,5102400],[401425,5102475],[401425,5102600],[401425,5102725],[401375,5102700],[401325,5102625],[401275,5102550],[401250,5102450],[401200,5102375],[401225,5102275],[401250,5102175],[401250,5102100],[401300,5102025],[401400,5102050],[401450,5102075],[401500,5102000],[401550,5101925],[401575,5101825],[401625,5101750],[401525,5101725],[401425,5101750],[401325,5101775],[401250,5101825],[401150,5101800],[401125,5101700],[401175,5101625],[401200,5101575],[401100,5101600],[401025,5101600],[401025,5101525],[401075,5101450],[401150,5101400],[401225,5101350],[401300,5101300],[401325,5101200],[401225,5101225],[401125,5101200],[401050,5101150],[401000,5101075],[400900,5101100],[400900,5101225],[400900,5101350],[400900,5101425],[400800,5101400],[400700,5101375],[400650,5101350],[400575,5101350],[400550,5101250],[400500,5101175],[400525,5101125],[400625,5101150],[400700,5101200],[400725,5101150],[400675,5101075],[400700,5100975],[400775,5100925],[400825,5100850],[400900,5100800],[401000,5100825],[400925,5100775],[400875,5100700],[400800,5100750],[400725,5100700],[400675,5100775],[400600,5100825],[400500,5100850],[400400,5100825],[400325,5100775],[400250,5100725],[400200,5100650],[400150,5100575],[400150,5100450],[400225,5100400],[400175,5100325],[400200,5100225],[400200,5100100],[400275,5100150],[400375,5100175],[400450,5100225],[400550,5100200],[400625,5100250],[400725,5100275],[400775,5100350],[400825,5100425],[400900,5100475],[401000,5100500],[401100,5100525],[401175,5100475],[401150,5100375],[401075,5100325],[401025,5100250],[401000,5100200],[401000,5100125],[400950,5100050],[400825,5100050],[400800,5100000],[400925,5100000],[401050,5100000],[401175,5100000],[401300,5100000],[401425,5100000],[401550,5100000],[401675,5100000],[401800,5100000],[401800,5100075],[401850,5100150],[401950,5100125],[402025,5100125],[402050,5100225],[402100,5100300],[402125,5100400],[402175,5100475],[402250,5100525],[402275,5100625],[402325,5100650],[402400,5100600],[402450,5100525],[402425,5100425],[402475,5100350],[402450,5100250],[402500,5100275],[402550,5100350],[402600,5100425],[402650,5100500],[402700,5100575],[402625,5100625],[402550,5100675],[402475,5100725],[402425,5100800],[402400,5100900],[402275,5100900],[402200,5100850],[402100,5100875],[402000,5100850],[401975,5100750],[402025,5100675],[401975,5100600],[401900,5100550],[401825,5100500],[401775,5100425],[401650,5100425],[401550,5100450],[401475,5100450],[401375,5100475],[401375,5100550],[401375,5100625],[401425,5100700],[401500,5100750],[401600,5100775],[401700,5100800],[401775,5100850],[401825,5100925],[401850,5101025],[401875,5101125],[401925,5101200],[402025,5101225],[402075,5101250],[402175,5101225],[402275,5101250],[402325,5101225],[402425,5101250],[402525,5101275],[402600,5101325],[402675,5101375],[402775,5101350],[402875,5101325],[402975,5101350],[403000,5101450],[403000,5101575],[403050,5101650],[403075,5101750],[403150,5101800],[403250,5101825],[403275,5101875],[403225,5101900],[403125,5101875],[403025,5101850],[402925,5101825],[402850,5101775],[402800,5101700],[402725,5101650],[402675,5101575],[402575,5101550],[402500,5101500],[402425,5101550],[402450,5101600],[402500,5101675],[402575,5101725],[402625,5101800],[402675,5101875],[402700,5101975],[402700,5102100],[402650,5102175],[402550,5102200],[402450,5102175],[402375,5102125],[402325,5102050],[402275,5101975],[402250,5101875],[402175,5101825],[402100,5101775],[402025,5101725],[401950,5101725],[401950,5101850],[401875,5101900],[401925,5101975],[401900,5102025],[401800,5102050],[401775,5102150],[401700,5102200],[401650,5102275],[401725,5102325],[401825,5102350],[401925,5102375],[402025,5102400],[402125,5102425],[402200,5102475],[402325,5102475],[402325,5102550],[402275,5102625],[402250,5102725],[402275,5102825],[402225,5102900],[402200,5102800],[402125,5102750],[402100,5102650],[402000,5102625],[402000,5102700],[401975,5102800],[401925,5102875],[401900,5102975],[401900,5103100]]]}},
{"type":"Feature","properties":{},"geometry":{"type":"Polygon","coordinates":[[[405275,5102450],[405275,5102375],[405275,5102300],[405250,5102200],[405300,5102125],[405350,5102050],[405425,5102000],[405500,5101950],[405500,5102075],[405500,5102200],[405425,5102250],[405375,5102325],[405350,5102425],[405275,5102450]]]}},
{"type":"Feature","properties":{},"geometry":{"type":"Polygon","coordinates":[[[404775,5102300],[404775,5102225],[404800,5102125],[404825,5102025],[404875,5101950],[404925,5101875],[404975,5101800],[405000,5101700],[405075,5101650],[405100,5101550],[405075,5101450],[405075,5101325],[405150,5101275],[405225,5101325],[405250,5101225],[405350,5101200],[405450,5101225],[405500,5101150],[405500,5101275],[405500,5101400],[405500,5101525],[405450,5101600],[405425,5101700],[405425,5101775],[405400,5101875],[405350,5101950],[405275,5102000],[405200,5102050],[405125,5102100],[405025,5102125],[404950,5102175],[404850,5102200],[404775,5102250],[404775,5102300]]]}},
{"type":"Feature","properties":{},"geometry":{"type":"Polygon","coordinates":[[[404500,5101500],[404425,5101450],[404325,5101425],[404225,5101400],[404175,5101325],[404125,5101250],[404175,5101175],[404225,5101100],[404200,5101000],[404125,5100950],[404075,5100875],[404075,5100750],[404125,5100675],[404150,5100575],[404200,5100500],[404250,5100425],[404325,5100375],[404375,5100300],[404275,5100275],[404200,5100275],[404125,5100225],[404125,5100100],[404175,5100025],[404275,5100000],[404400,5100000],[404500,5100025],[404625,5100025],[404625,5100100],[404625,5100225],[404725,5100200],[404750,5100100],[404825,5100050],[404900,5100000],[405025,5100000],[405150,5100000],[405200,5100075],[405125,5100125],[405150,5100225],[405125,5100325],[405075,5100400],[405075,5100475],[405075,5100550],[405050,5100650],[405100,5100725],[405175,5100675],[405250,5100625],[405325,5100575],[405400,5100625],[405425,5100525],[405475,5100450],[405500,5100350],[405500,5100475],[405500,5100600],[405500,5100725],[405500,5100850],[405475,5100900],[405400,5100850],[405325,5100850],[405250,5100900],[405175,5100950],[405100,5101000],[405000,5101025],[404950,5101100],[404850,5101125],[404750,5101100],[404700,5101125],[404675,5101225],[404625,5101300],[404600,5101400],[404575,5101500],[404500,5101500]]]}},
{"type":"Feature","properties":{},"geometry":{"type":"Polygon","coordinates":[[[403925,5100500],[403875,5100425],[403825,5100350],[403750,5100300],[403700,5100375],[403650,5100400],[403600,5100325],[403550,5100250],[403525,5100150],[403475,5100075],[403425,5100000],[403550,5100000],[403675,5100000],[403800,5100000],[403925,5100000],[403975,5100075],[404000,5100175],[404025,5100275],[404050,5100375],[404025,5100475],[403925,5100500]]]}}
]}
