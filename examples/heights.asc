ncols 220
nrows 240
xllcorner 400000
yllcorner 5100000
cellsize 25
NODATA_value -9999
1424 1416 1402 1387 1380 1379 1377 1365 1355 1346 1342 1337 1332 1333 1342 1355 1373 1395 1413 1432 1454 1471 1488 1509 1527 1547 1566 1576 1573 1568 1563 1555 1545 1538 1534 1530 1523 1511 1501 1489 1478 1468 1460 1451 1440 1428 1422 1417 1410 1402 1394 1384 1370 1357 1346 1335 1320 1306 1294 1276 1263 1230 1208 1235 1249 1255 1259 1259 1259 1256 1252 1252 1255 1262 1274 1285 1299 1319 1347 1369 1361 1354 1347 1340 1333 1333 1334 1336 1333 1325 1329 1348 1372 1390 1404 1415 1427 1445 1471 1493 1515 1534 1554 1573 1559 1538 1520 1502 1494 1485 1477 1472 1470 1466 1461 1458 1452 1441 1432 1421 1411 1399 1384 1355 1364 1398 1416 1431 1446 1459 1468 1481 1487 1490 1495 1497 1500 1510 1521 1507 1488 1462 1435 1408 1383 1330 1235 1205 1184 1164 1147 1125 1103 1090 1088 1077 1075 1081 1078 1073 1070 1073 1073 1070 1064 1060 1054 1038 1036 1054 1070 1079 1092 1105 1113 1120 1126 1133 1134 1123 1119 1119 1122 1133 1144 1149 1157 1168 1176 1182 1186 1187 1190 1205 1221 1239 1258 1271 1289 1306 1302 1287 1267 1251 1236 1220 1202 1185 1174 1167 1150 1131 1111 1093 1076 1059 1041 1022 1010 999
1411 1408 1395 1380 1371 1367 1364 1349 1337 1327 1322 1317 1314 1321 1335 1349 1366 1387 1408 1431 1454 1469 1487 1510 1531 1551 1570 1584 1589 1586 1578 1569 1562 1558 1551 1545 1538 1524 1512 1498 1488 1476 1467 1460 1449 1439 1431 1426 1417 1408 1405 1398 1388 1374 1363 1352 1341 1327 1305 1288 1273 1248 1220 1245 1259 1265 1268 1269 1268 1267 1265 1265 1268 1275 1285 1300 1317 1331 1353 1377 1378 1372 1367 1359 1354 1360 1355 1358 1353 1344 1346 1356 1374 1393 1408 1423 1436 1453 1475 1498 1518 1538 1558 1572 1557 1536 1518 1501 1491 1483 1477 1473 1468 1465 1465 1463 1459 1448 1436 1423 1410 1398 1386 1371 1400 1423 1441 1454 1468 1481 1489 1499 1506 1508 1510 1513 1518 1523 1534 1523 1504 1479 1452 1427 1404 1363 1271 1210 1184 1165 1150 1132 1113 1098 1087 1084 1080 1085 1081 1076 1076 1078 1083 1083 1076 1070 1063 1046 1032 1050 1071 1084 1096 1108 1120 1128 1134 1143 1144 1137 1135 1136 1137 1147 1158 1164 1166 1173 1178 1185 1191 1194 1199 1209 1225 1244 1264 1281 1300 1321 1301 1281 1267 1258 1246 1232 1215 1198 1186 1174 1154 1131 1108 1090 1076 1063 1050 1033 1018 1004
1397 1396 1384 1369 1358 1353 1352 1331 1322 1310 1302 1299 1299 1313 1327 1339 1357 1380 1406 1429 1452 1471 1491 1512 1534 1554 1573 1591 1601 1598 1587 1580 1577 1576 1569 1560 1553 1541 1524 1507 1497 1488 1479 1470 1460 1450 1441 1436 1427 1420 1417 1412 1401 1388 1378 1369 1363 1347 1323 1302 1282 1270 1249 1252 1266 1274 1277 1276 1277 1279 1281 1282 1283 1291 1297 1310 1330 1349 1367 1391 1397 1391 1386 1380 1381 1383 1377 1377 1368 1364 1366 1372 1378 1389 1405 1422 1440 1460 1481 1502 1520 1539 1561 1581 1562 1537 1517 1502 1492 1483 1477 1473 1469 1465 1467 1468 1464 1454 1440 1426 1415 1402 1393 1392 1417 1441 1462 1476 1489 1499 1508 1515 1521 1525 1525 1528 1533 1537 1541 1539 1520 1493 1468 1442 1414 1379 1318 1221 1189 1169 1157 1141 1122 1106 1092 1088 1082 1084 1083 1079 1080 1085 1089 1095 1091 1083 1074 1057 1041 1047 1069 1089 1104 1111 1122 1135 1142 1155 1157 1152 1152 1152 1150 1159 1169 1174 1174 1177 1183 1191 1196 1202 1211 1222 1233 1250 1271 1288 1305 1319 1306 1288 1275 1265 1251 1235 1221 1205 1191 1175 1152 1129 1108 1091 1081 1074 1063 1045 1025 1005
1382 1381 1371 1356 1345 1336 1334 1316 1307 1297 1285 1282 1288 1305 1316 1329 1353 1378 1404 1425 1449 1467 1487 1511 1534 1555 1574 1592 1602 1603 1595 1591 1589 1588 1582 1574 1566 1555 1539 1522 1510 1500 1493 1484 1474 1464 1456 1450 1444 1437 1431 1425 1415 1402 1391 1388 1381 1367 1346 1321 1301 1289 1270 1260 1269 1277 1282 1282 1284 1289 1295 1297 1298 1306 1313 1320 1340 1363 1388 1410 1416 1411 1407 1405 1402 1409 1409 1400 1389 1388 1389 1392 1394 1397 1411 1428 1444 1463 1484 1504 1522 1542 1565 1582 1563 1538 1517 1505 1497 1488 1480 1475 1472 1469 1471 1473 1467 1456 1444 1432 1421 1409 1402 1406 1429 1452 1472 1487 1499 1511 1521 1528 1534 1538 1536 1537 1544 1551 1555 1551 1532 1507 1480 1453 1424 1392 1345 1252 1198 1179 1166 1150 1128 1110 1095 1093 1088 1085 1084 1087 1087 1093 1100 1104 1106 1097 1087 1071 1053 1049 1067 1092 1113 1124 1135 1151 1156 1169 1176 1167 1165 1163 1159 1166 1175 1181 1184 1185 1191 1201 1207 1215 1226 1237 1248 1264 1285 1295 1309 1323 1315 1299 1287 1274 1263 1243 1224 1209 1193 1179 1155 1136 1118 1103 1093 1083 1066 1047 1027 1008
1365 1365 1357 1343 1331 1319 1316 1299 1289 1284 1271 1266 1278 1295 1309 1329 1354 1377 1396 1411 1433 1454 1478 1505 1531 1552 1571 1586 1600 1610 1607 1602 1599 1595 1591 1586 1578 1567 1553 1538 1524 1515 1508 1499 1488 1480 1474 1469 1461 1451 1444 1438 1427 1416 1409 1404 1397 1382 1362 1343 1327 1306 1286 1270 1269 1277 1285 1287 1290 1294 1302 1309 1315 1325 1332 1338 1349 1373 1399 1424 1435 1430 1430 1433 1429 1437 1440 1433 1418 1415 1411 1414 1417 1416 1420 1435 1451 1469 1488 1509 1526 1548 1571 1577 1560 1540 1521 1509 1501 1495 1487 1481 1479 1474 1473 1473 1467 1458 1447 1437 1427 1416 1408 1415 1439 1462 1480 1495 1509 1522 1531 1539 1547 1550 1549 1549 1557 1565 1571 1561 1542 1516 1485 1456 1429 1399 1358 1293 1211 1188 1172 1154 1133 1114 1096 1093 1094 1088 1091 1097 1101 1103 1111 1116 1119 1116 1102 1088 1070 1061 1071 1093 1116 1134 1151 1167 1168 1179 1184 1177 1172 1170 1166 1171 1182 1191 1197 1199 1204 1216 1225 1235 1244 1253 1265 1279 1299 1311 1321 1335 1325 1307 1293 1283 1267 1250 1233 1215 1201 1188 1167 1148 1134 1119 1101 1080 1059 1043 1029 1013
1348 1348 1342 1328 1315 1303 1299 1284 1270 1266 1256 1251 1268 1288 1310 1332 1356 1375 1388 1399 1417 1440 1465 1498 1524 1544 1564 1580 1594 1609 1613 1610 1607 1604 1601 1597 1588 1577 1563 1551 1539 1529 1522 1512 1503 1497 1492 1486 1475 1466 1457 1445 1434 1427 1425 1421 1412 1396 1376 1362 1346 1324 1304 1287 1270 1271 1278 1282 1285 1290 1299 1311 1324 1342 1352 1357 1366 1380 1404 1431 1448 1449 1452 1455 1455 1464 1471 1464 1446 1442 1435 1436 1437 1433 1432 1441 1458 1474 1490 1510 1528 1549 1571 1574 1560 1542 1525 1511 1502 1497 1491 1485 1482 1476 1470 1467 1464 1457 1449 1441 1432 1420 1412 1422 1447 1470 1488 1503 1517 1529 1538 1548 1556 1561 1564 1565 1571 1577 1584 1573 1554 1527 1494 1463 1431 1400 1363 1319 1228 1193 1178 1160 1141 1119 1097 1093 1095 1095 1099 1108 1112 1116 1120 1125 1129 1130 1121 1106 1088 1075 1076 1096 1115 1136 1154 1168 1182 1190 1196 1187 1181 1178 1174 1177 1189 1201 1210 1212 1216 1228 1242 1254 1263 1271 1281 1295 1313 1328 1337 1342 1333 1313 1298 1290 1275 1256 1238 1223 1205 1192 1178 1166 1152 1133 1109 1082 1058 1044 1035 1022
1332 1332 1327 1316 1303 1290 1282 1270 1252 1249 1240 1240 1256 1280 1305 1332 1352 1368 1381 1394 1410 1432 1461 1494 1516 1533 1553 1571 1589 1605 1617 1618 1618 1616 1612 1609 1602 1590 1573 1560 1549 1542 1537 1529 1519 1513 1510 1498 1486 1481 1470 1454 1441 1439 1440 1439 1428 1410 1388 1377 1358 1337 1317 1298 1284 1272 1263 1267 1273 1280 1290 1302 1318 1337 1354 1369 1381 1394 1413 1435 1462 1470 1477 1480 1480 1485 1492 1485 1469 1462 1459 1455 1456 1454 1453 1457 1464 1476 1492 1511 1534 1553 1571 1573 1560 1542 1526 1512 1502 1495 1489 1486 1485 1479 1469 1463 1458 1454 1449 1441 1433 1423 1417 1433 1459 1483 1497 1507 1521 1534 1544 1555 1564 1570 1572 1572 1578 1586 1594 1587 1568 1539 1506 1470 1437 1405 1371 1334 1259 1198 1181 1166 1148 1124 1099 1095 1098 1103 1106 1113 1119 1122 1124 1131 1138 1140 1138 1124 1104 1090 1084 1099 1114 1134 1153 1167 1188 1206 1207 1195 1192 1187 1185 1190 1202 1213 1220 1225 1227 1241 1255 1270 1279 1287 1296 1306 1325 1343 1352 1351 1336 1320 1308 1300 1286 1265 1248 1230 1215 1201 1190 1180 1160 1136 1112 1090 1067 1050 1039 1023
1318 1319 1316 1307 1294 1282 1270 1258 1244 1237 1231 1231 1247 1269 1293 1320 1343 1360 1374 1390 1408 1431 1459 1491 1512 1527 1544 1562 1582 1596 1613 1625 1632 1630 1625 1621 1616 1605 1588 1573 1561 1556 1551 1543 1531 1528 1521 1506 1502 1498 1490 1469 1455 1453 1453 1449 1436 1420 1404 1388 1365 1339 1320 1301 1296 1288 1280 1270 1262 1269 1280 1293 1307 1327 1346 1363 1384 1406 1424 1448 1478 1492 1500 1503 1504 1502 1510 1507 1495 1481 1473 1472 1474 1474 1471 1474 1475 1480 1496 1515 1537 1558 1577 1577 1565 1546 1526 1513 1502 1493 1488 1487 1486 1478 1467 1459 1456 1453 1448 1440 1431 1426 1422 1442 1467 1490 1503 1510 1523 1537 1549 1559 1569 1575 1576 1581 1587 1593 1602 1599 1580 1548 1515 1480 1446 1413 1379 1343 1292 1211 1187 1167 1148 1127 1105 1104 1110 1117 1117 1116 1119 1126 1127 1134 1147 1151 1149 1140 1122 1105 1093 1099 1116 1134 1156 1176 1195 1217 1224 1212 1205 1198 1199 1205 1216 1227 1234 1240 1247 1259 1272 1282 1290 1299 1307 1316 1332 1350 1364 1368 1350 1334 1323 1312 1298 1275 1254 1237 1226 1207 1191 1178 1159 1138 1119 1097 1073 1053 1040 1024
1301 1304 1305 1300 1288 1277 1262 1248 1240 1232 1225 1228 1244 1262 1282 1304 1333 1351 1366 1384 1405 1427 1455 1484 1509 1525 1538 1554 1574 1593 1613 1633 1642 1640 1636 1632 1626 1617 1602 1588 1578 1570 1564 1557 1544 1542 1536 1522 1517 1511 1500 1483 1473 1470 1465 1455 1439 1422 1405 1387 1363 1336 1317 1308 1306 1303 1296 1280 1256 1259 1271 1283 1299 1322 1344 1363 1383 1405 1429 1456 1485 1513 1517 1519 1520 1514 1528 1526 1515 1501 1491 1488 1489 1489 1487 1490 1492 1493 1504 1521 1540 1563 1582 1588 1575 1554 1532 1516 1504 1494 1490 1490 1485 1474 1461 1453 1451 1451 1447 1442 1437 1433 1428 1445 1467 1488 1504 1514 1523 1537 1552 1562 1571 1577 1583 1592 1599 1605 1614 1609 1586 1553 1523 1490 1455 1423 1388 1351 1308 1225 1187 1162 1142 1124 1115 1119 1126 1132 1132 1127 1125 1132 1137 1142 1152 1158 1160 1157 1138 1121 1104 1101 1119 1141 1162 1189 1207 1226 1238 1232 1220 1216 1215 1218 1230 1242 1251 1259 1263 1278 1287 1296 1304 1310 1318 1327 1338 1353 1372 1378 1364 1345 1334 1324 1308 1286 1262 1242 1228 1211 1193 1184 1165 1143 1119 1099 1080 1059 1046 1022
1282 1286 1294 1296 1286 1275 1259 1241 1234 1225 1217 1221 1240 1258 1276 1298 1323 1343 1359 1378 1400 1425 1453 1481 1502 1517 1532 1549 1570 1592 1617 1637 1647 1649 1646 1641 1635 1624 1612 1603 1595 1584 1580 1579 1566 1560 1552 1533 1522 1516 1510 1501 1492 1487 1476 1460 1441 1423 1405 1384 1360 1336 1315 1313 1313 1312 1309 1289 1268 1255 1255 1267 1287 1315 1339 1361 1383 1410 1436 1464 1492 1518 1534 1536 1536 1537 1543 1541 1531 1520 1508 1507 1506 1507 1509 1511 1514 1513 1515 1526 1543 1567 1588 1591 1579 1559 1538 1520 1506 1497 1491 1489 1482 1471 1460 1451 1444 1443 1447 1448 1445 1439 1439 1452 1468 1488 1505 1517 1525 1537 1555 1568 1577 1585 1593 1602 1611 1620 1627 1618 1590 1560 1532 1502 1466 1432 1396 1356 1315 1229 1183 1158 1136 1119 1126 1135 1142 1144 1144 1140 1133 1138 1142 1148 1157 1161 1167 1168 1153 1137 1119 1107 1120 1141 1169 1196 1219 1240 1256 1248 1241 1238 1234 1235 1247 1257 1265 1272 1277 1289 1300 1308 1314 1320 1330 1339 1349 1364 1386 1390 1372 1352 1339 1328 1310 1286 1266 1252 1239 1222 1203 1183 1164 1144 1124 1105 1083 1059 1036 1014
1266 1273 1283 1288 1280 1267 1250 1231 1224 1214 1206 1213 1235 1253 1268 1288 1312 1335 1355 1373 1393 1416 1449 1474 1492 1509 1526 1544 1567 1593 1616 1632 1644 1652 1653 1650 1643 1632 1624 1617 1608 1597 1596 1591 1580 1574 1560 1544 1534 1527 1525 1513 1506 1500 1485 1464 1443 1423 1403 1381 1362 1341 1328 1324 1326 1325 1321 1308 1288 1272 1257 1255 1275 1300 1325 1351 1378 1406 1434 1461 1488 1516 1541 1558 1558 1558 1558 1558 1551 1539 1528 1528 1529 1527 1530 1532 1529 1527 1528 1532 1544 1567 1591 1593 1578 1560 1541 1522 1508 1498 1491 1487 1482 1472 1460 1449 1442 1441 1448 1455 1453 1445 1450 1461 1472 1489 1506 1519 1529 1541 1558 1571 1582 1593 1602 1611 1622 1631 1633 1622 1595 1566 1538 1506 1471 1435 1395 1353 1313 1231 1179 1156 1132 1125 1136 1147 1154 1153 1153 1149 1141 1145 1151 1158 1168 1174 1178 1182 1173 1155 1135 1115 1126 1147 1176 1206 1233 1257 1274 1274 1263 1260 1257 1255 1265 1275 1282 1291 1298 1304 1312 1320 1326 1334 1345 1354 1364 1377 1399 1396 1378 1360 1349 1339 1320 1299 1282 1267 1249 1228 1205 1181 1161 1141 1122 1102 1080 1056 1031 1008
1259 1265 1273 1279 1269 1257 1241 1224 1215 1208 1201 1212 1233 1247 1260 1279 1302 1323 1347 1364 1385 1408 1438 1464 1486 1505 1521 1540 1562 1586 1607 1622 1637 1650 1658 1657 1652 1643 1635 1626 1615 1607 1607 1598 1592 1585 1572 1557 1545 1540 1535 1525 1514 1503 1487 1467 1446 1424 1404 1385 1367 1349 1344 1341 1343 1339 1334 1323 1310 1296 1280 1268 1266 1286 1312 1342 1370 1397 1424 1451 1478 1507 1534 1559 1577 1575 1574 1576 1572 1561 1551 1547 1551 1547 1548 1548 1544 1541 1543 1547 1552 1568 1590 1593 1577 1557 1538 1519 1508 1499 1491 1489 1484 1475 1462 1454 1452 1448 1455 1461 1459 1453 1462 1471 1483 1500 1514 1527 1539 1549 1561 1573 1585 1598 1607 1619 1630 1640 1640 1625 1598 1565 1533 1502 1467 1429 1388 1347 1308 1224 1174 1148 1129 1139 1149 1157 1164 1166 1165 1164 1162 1162 1169 1176 1183 1186 1192 1198 1192 1174 1148 1130 1138 1159 1184 1211 1242 1271 1292 1288 1284 1282 1278 1278 1287 1294 1299 1308 1315 1321 1329 1338 1344 1351 1362 1374 1384 1396 1412 1410 1388 1366 1352 1339 1319 1304 1288 1266 1242 1219 1198 1176 1154 1133 1113 1093 1071 1047 1023 1002
1254 1257 1264 1268 1260 1249 1236 1220 1210 1204 1197 1209 1229 1243 1258 1277 1297 1319 1339 1360 1383 1406 1434 1461 1482 1498 1514 1534 1558 1580 1597 1616 1631 1642 1655 1665 1664 1654 1643 1632 1620 1616 1613 1606 1604 1598 1587 1568 1555 1552 1546 1535 1520 1502 1485 1467 1450 1431 1410 1391 1376 1365 1359 1358 1358 1354 1348 1337 1329 1320 1306 1292 1280 1274 1301 1333 1362 1388 1414 1440 1468 1495 1521 1547 1575 1589 1593 1594 1593 1584 1574 1565 1567 1567 1561 1561 1559 1557 1558 1563 1571 1579 1589 1592 1574 1557 1538 1517 1507 1499 1492 1490 1486 1477 1468 1466 1463 1461 1462 1465 1462 1468 1478 1488 1498 1514 1527 1540 1552 1561 1571 1580 1593 1609 1618 1628 1639 1646 1645 1625 1596 1561 1529 1497 1460 1420 1382 1344 1300 1208 1166 1138 1142 1154 1165 1172 1176 1182 1184 1184 1187 1187 1189 1197 1200 1199 1205 1214 1205 1184 1156 1139 1150 1172 1196 1219 1247 1277 1300 1304 1304 1303 1300 1302 1307 1314 1319 1326 1332 1341 1349 1357 1362 1369 1381 1395 1408 1420 1423 1416 1382 1353 1337 1329 1310 1288 1269 1247 1227 1207 1187 1169 1147 1124 1101 1080 1059 1038 1017 998
1246 1249 1253 1258 1250 1239 1226 1211 1203 1198 1192 1207 1225 1240 1258 1277 1296 1316 1337 1360 1383 1406 1431 1454 1475 1495 1513 1533 1554 1575 1596 1612 1624 1634 1656 1675 1672 1661 1647 1635 1627 1625 1621 1618 1619 1607 1592 1574 1565 1555 1550 1539 1525 1508 1490 1472 1455 1436 1418 1402 1388 1379 1375 1374 1373 1373 1367 1356 1347 1339 1329 1317 1305 1292 1293 1322 1350 1377 1403 1429 1456 1481 1507 1533 1562 1589 1616 1616 1615 1605 1596 1588 1583 1584 1577 1574 1574 1570 1574 1581 1590 1596 1599 1596 1584 1566 1544 1525 1510 1501 1495 1491 1485 1479 1476 1473 1471 1471 1471 1469 1472 1486 1496 1504 1514 1529 1541 1551 1563 1573 1581 1589 1599 1615 1627 1637 1646 1651 1644 1619 1591 1555 1523 1488 1448 1409 1373 1336 1284 1193 1155 1144 1153 1168 1184 1195 1195 1202 1208 1209 1213 1212 1213 1215 1218 1218 1218 1226 1216 1191 1166 1151 1164 1187 1216 1234 1256 1283 1309 1321 1324 1324 1322 1325 1331 1339 1346 1350 1354 1362 1371 1378 1382 1390 1402 1417 1432 1425 1408 1391 1365 1343 1326 1307 1284 1265 1246 1220 1199 1188 1176 1158 1140 1116 1096 1068 1047 1025 1007 989
1233 1238 1241 1243 1237 1228 1214 1201 1197 1197 1197 1209 1222 1236 1255 1278 1301 1320 1339 1359 1381 1405 1427 1448 1471 1494 1514 1535 1555 1570 1589 1605 1618 1631 1652 1669 1678 1670 1654 1639 1633 1635 1631 1628 1625 1614 1596 1577 1565 1557 1551 1545 1533 1516 1497 1479 1461 1445 1428 1412 1402 1395 1389 1386 1386 1388 1385 1376 1366 1358 1349 1341 1332 1319 1309 1311 1337 1365 1391 1416 1442 1467 1492 1518 1547 1576 1602 1632 1633 1627 1619 1614 1609 1603 1597 1591 1592 1589 1592 1600 1608 1612 1614 1615 1602 1579 1554 1535 1518 1507 1498 1493 1488 1483 1480 1482 1482 1480 1475 1475 1486 1501 1514 1519 1528 1539 1554 1563 1572 1580 1587 1594 1602 1620 1634 1644 1653 1659 1641 1615 1584 1550 1515 1475 1435 1398 1362 1326 1260 1180 1152 1158 1173 1197 1214 1221 1216 1221 1225 1227 1231 1230 1231 1232 1234 1238 1239 1242 1225 1207 1187 1170 1183 1204 1222 1253 1272 1293 1316 1332 1341 1345 1348 1350 1357 1364 1372 1374 1377 1384 1394 1402 1403 1414 1427 1444 1443 1421 1397 1373 1347 1322 1302 1281 1252 1234 1219 1199 1182 1167 1154 1139 1122 1105 1080 1053 1033 1013 993 979
1220 1224 1229 1231 1222 1212 1200 1190 1187 1185 1194 1204 1217 1231 1250 1274 1299 1322 1337 1357 1379 1401 1422 1443 1466 1490 1512 1533 1549 1566 1586 1601 1614 1628 1644 1659 1674 1675 1665 1650 1644 1645 1644 1639 1636 1626 1606 1587 1574 1565 1560 1555 1542 1522 1503 1486 1471 1456 1438 1425 1418 1410 1402 1398 1397 1398 1398 1391 1382 1375 1366 1362 1354 1341 1331 1322 1325 1349 1375 1400 1425 1450 1476 1504 1531 1557 1581 1609 1636 1645 1642 1635 1635 1626 1620 1616 1614 1614 1615 1621 1629 1635 1637 1630 1613 1595 1569 1549 1532 1516 1505 1496 1491 1485 1484 1488 1490 1487 1483 1486 1501 1515 1524 1526 1533 1544 1560 1570 1579 1586 1595 1602 1612 1630 1643 1653 1659 1658 1636 1606 1575 1542 1503 1461 1421 1383 1349 1311 1226 1167 1166 1186 1220 1232 1236 1240 1236 1238 1239 1244 1246 1244 1248 1248 1249 1254 1260 1259 1243 1221 1202 1184 1195 1215 1238 1261 1290 1312 1327 1348 1364 1368 1372 1376 1381 1387 1395 1401 1409 1409 1419 1429 1435 1440 1450 1452 1434 1417 1390 1363 1332 1303 1283 1259 1235 1211 1191 1176 1161 1149 1138 1124 1108 1092 1069 1040 1019 1002 990 977
1210 1211 1214 1215 1208 1196 1185 1176 1170 1173 1185 1197 1212 1229 1248 1269 1291 1309 1333 1355 1378 1399 1418 1439 1461 1486 1509 1527 1547 1567 1587 1599 1607 1619 1633 1645 1660 1673 1675 1667 1661 1659 1657 1652 1649 1634 1616 1598 1585 1576 1571 1564 1552 1534 1514 1496 1482 1467 1449 1439 1431 1424 1412 1407 1406 1406 1408 1404 1394 1389 1383 1382 1374 1364 1355 1343 1335 1336 1358 1381 1405 1432 1458 1485 1511 1539 1564 1588 1614 1640 1657 1658 1656 1651 1647 1644 1639 1642 1641 1645 1652 1661 1664 1660 1638 1618 1590 1567 1549 1528 1512 1503 1501 1496 1494 1496 1496 1490 1489 1498 1512 1524 1534 1540 1545 1551 1563 1575 1583 1592 1601 1609 1621 1636 1651 1665 1670 1653 1627 1594 1562 1530 1491 1449 1408 1369 1334 1291 1194 1166 1189 1232 1246 1252 1256 1261 1257 1255 1255 1260 1263 1262 1265 1269 1269 1271 1277 1278 1257 1237 1215 1198 1214 1231 1253 1284 1307 1336 1356 1373 1389 1393 1398 1402 1406 1410 1420 1426 1437 1438 1445 1456 1463 1459 1447 1428 1411 1395 1374 1346 1312 1282 1263 1242 1218 1194 1172 1154 1138 1127 1117 1104 1088 1070 1049 1024 1008 995 981 971
1197 1199 1199 1201 1194 1181 1170 1161 1156 1168 1181 1194 1209 1227 1246 1267 1284 1305 1328 1351 1379 1398 1414 1431 1452 1480 1508 1531 1550 1569 1583 1592 1598 1609 1622 1636 1647 1661 1673 1680 1678 1676 1675 1669 1660 1645 1625 1607 1595 1586 1578 1571 1561 1547 1529 1511 1494 1478 1464 1452 1442 1435 1425 1419 1416 1416 1417 1414 1407 1401 1401 1401 1396 1389 1382 1369 1358 1347 1343 1361 1385 1413 1439 1464 1489 1518 1542 1565 1592 1619 1645 1666 1672 1677 1680 1673 1665 1668 1666 1669 1675 1685 1691 1679 1657 1636 1609 1584 1562 1539 1527 1518 1514 1508 1504 1504 1498 1492 1494 1506 1517 1531 1543 1554 1561 1562 1567 1578 1585 1594 1604 1615 1628 1643 1659 1670 1669 1645 1614 1579 1547 1514 1477 1439 1398 1359 1324 1267 1179 1187 1231 1251 1262 1266 1271 1277 1274 1274 1275 1277 1279 1279 1284 1290 1292 1292 1298 1299 1280 1257 1233 1219 1227 1251 1270 1302 1334 1357 1374 1393 1413 1422 1425 1428 1432 1432 1436 1446 1459 1462 1467 1475 1473 1456 1433 1413 1391 1367 1346 1322 1292 1262 1238 1215 1194 1173 1154 1136 1122 1108 1096 1086 1070 1054 1039 1015 999 986 973 980
1186 1187 1186 1187 1182 1170 1158 1149 1155 1169 1181 1195 1211 1230 1253 1269 1284 1302 1328 1354 1379 1400 1417 1431 1448 1474 1502 1525 1542 1558 1573 1584 1593 1601 1612 1627 1636 1645 1661 1673 1682 1689 1685 1680 1670 1655 1636 1617 1603 1594 1586 1577 1570 1556 1541 1525 1508 1490 1479 1467 1459 1454 1446 1434 1432 1428 1427 1427 1423 1418 1420 1423 1418 1412 1407 1395 1382 1368 1353 1344 1368 1397 1420 1443 1468 1493 1516 1542 1570 1596 1621 1644 1667 1690 1706 1703 1697 1694 1700 1698 1702 1711 1713 1700 1674 1650 1623 1601 1579 1559 1543 1532 1524 1517 1511 1509 1503 1499 1503 1514 1528 1541 1550 1561 1573 1575 1576 1585 1592 1602 1614 1625 1638 1654 1667 1673 1656 1633 1602 1568 1538 1499 1464 1426 1388 1352 1315 1238 1182 1228 1256 1260 1269 1275 1281 1287 1289 1292 1293 1295 1296 1298 1302 1308 1313 1315 1321 1320 1305 1282 1257 1239 1243 1269 1288 1312 1342 1369 1393 1405 1427 1442 1447 1451 1454 1451 1454 1466 1478 1484 1488 1479 1462 1442 1421 1404 1382 1354 1328 1299 1267 1237 1213 1191 1167 1148 1137 1121 1109 1096 1084 1068 1054 1039 1024 1005 989 976 972 993
1177 1174 1171 1172 1169 1160 1148 1140 1158 1171 1182 1196 1213 1232 1253 1271 1288 1311 1334 1357 1376 1395 1412 1428 1443 1464 1489 1512 1529 1544 1561 1574 1582 1589 1601 1615 1625 1635 1648 1659 1670 1685 1690 1687 1677 1665 1649 1630 1613 1602 1595 1587 1577 1564 1551 1537 1521 1507 1496 1485 1476 1470 1459 1449 1444 1441 1440 1444 1442 1438 1441 1444 1438 1430 1425 1413 1402 1389 1374 1362 1359 1380 1400 1422 1448 1472 1496 1523 1548 1573 1599 1622 1648 1677 1703 1725 1724 1727 1728 1728 1728 1734 1739 1716 1690 1663 1638 1616 1599 1580 1561 1549 1537 1527 1521 1518 1516 1512 1517 1526 1538 1551 1559 1567 1578 1584 1590 1599 1604 1615 1626 1631 1644 1658 1667 1664 1641 1618 1591 1560 1530 1488 1451 1413 1378 1344 1305 1215 1206 1259 1272 1270 1277 1282 1288 1296 1299 1304 1307 1311 1315 1317 1320 1328 1335 1338 1342 1340 1325 1298 1279 1260 1263 1281 1307 1327 1350 1377 1396 1415 1435 1459 1473 1472 1474 1469 1472 1486 1499 1506 1498 1473 1451 1433 1413 1396 1374 1344 1317 1288 1256 1225 1200 1177 1153 1131 1111 1099 1091 1077 1061 1050 1038 1024 1009 992 977 969 983 1003
1162 1160 1158 1157 1157 1148 1138 1140 1158 1174 1187 1196 1211 1233 1258 1279 1299 1319 1334 1347 1362 1381 1397 1415 1432 1453 1479 1502 1520 1535 1550 1560 1568 1579 1592 1604 1617 1628 1640 1646 1656 1671 1688 1692 1681 1670 1658 1643 1627 1615 1607 1597 1586 1573 1561 1547 1533 1522 1512 1502 1492 1484 1475 1468 1461 1460 1459 1460 1459 1453 1454 1460 1455 1447 1442 1433 1421 1410 1398 1389 1381 1378 1385 1407 1432 1455 1480 1506 1528 1552 1579 1604 1628 1654 1680 1708 1736 1752 1760 1757 1751 1758 1752 1733 1709 1683 1657 1634 1617 1600 1581 1567 1553 1540 1536 1533 1530 1529 1536 1542 1550 1560 1567 1573 1584 1593 1604 1615 1616 1626 1635 1639 1647 1659 1657 1645 1627 1603 1579 1552 1519 1476 1439 1403 1367 1334 1289 1197 1246 1275 1282 1279 1280 1288 1292 1301 1306 1309 1319 1326 1332 1336 1341 1349 1359 1364 1362 1358 1341 1314 1291 1282 1283 1296 1319 1342 1363 1386 1408 1422 1441 1470 1493 1498 1497 1492 1494 1507 1520 1520 1495 1465 1441 1422 1403 1384 1358 1328 1303 1277 1249 1219 1191 1164 1138 1117 1099 1084 1069 1055 1043 1032 1021 1009 999 986 974 984 1000 1020
1143 1142 1145 1147 1146 1136 1133 1146 1162 1176 1186 1193 1210 1240 1266 1286 1303 1316 1327 1337 1349 1364 1382 1402 1421 1444 1471 1492 1507 1522 1537 1547 1558 1572 1584 1596 1608 1619 1625 1630 1642 1658 1675 1685 1686 1676 1666 1654 1641 1631 1618 1607 1595 1582 1571 1558 1551 1540 1529 1519 1509 1503 1497 1490 1481 1478 1482 1480 1476 1472 1471 1473 1470 1467 1462 1455 1444 1431 1423 1416 1407 1401 1399 1399 1420 1442 1466 1488 1508 1534 1558 1583 1608 1632 1655 1684 1717 1748 1770 1782 1778 1780 1778 1754 1729 1704 1678 1656 1637 1618 1599 1581 1569 1558 1552 1547 1541 1546 1555 1562 1567 1572 1577 1581 1590 1603 1615 1629 1632 1636 1642 1647 1647 1647 1638 1627 1613 1591 1565 1537 1502 1465 1431 1392 1355 1321 1263 1227 1277 1288 1286 1283 1282 1290 1298 1305 1314 1318 1324 1336 1349 1360 1367 1373 1384 1387 1386 1373 1350 1326 1312 1307 1305 1314 1328 1348 1374 1394 1414 1438 1458 1481 1512 1526 1519 1515 1513 1525 1531 1509 1482 1452 1428 1410 1392 1370 1344 1316 1291 1267 1241 1213 1183 1153 1127 1104 1086 1074 1061 1046 1029 1016 1006 997 989 985 994 1002 1015 1030
1122 1121 1126 1131 1131 1125 1138 1151 1164 1178 1184 1190 1212 1246 1269 1285 1301 1309 1315 1328 1341 1357 1373 1391 1411 1438 1464 1483 1497 1512 1527 1542 1555 1572 1581 1588 1597 1607 1613 1622 1637 1653 1668 1683 1693 1686 1675 1663 1653 1643 1628 1617 1605 1591 1579 1573 1570 1560 1548 1536 1524 1517 1512 1504 1498 1492 1495 1498 1496 1492 1489 1483 1488 1489 1482 1476 1467 1455 1446 1439 1428 1423 1425 1426 1423 1432 1451 1468 1488 1512 1535 1558 1585 1613 1637 1664 1695 1724 1756 1787 1809 1802 1798 1777 1750 1723 1700 1678 1658 1639 1619 1599 1585 1572 1565 1558 1552 1561 1571 1578 1584 1587 1590 1592 1597 1612 1626 1641 1646 1648 1647 1648 1641 1630 1620 1611 1598 1575 1550 1519 1485 1450 1417 1377 1344 1305 1223 1271 1295 1299 1293 1287 1289 1296 1304 1315 1321 1326 1335 1344 1360 1379 1390 1397 1406 1409 1406 1395 1368 1346 1338 1331 1325 1331 1345 1362 1388 1407 1427 1446 1471 1497 1522 1538 1538 1534 1532 1541 1526 1500 1472 1443 1419 1399 1380 1358 1333 1306 1282 1260 1234 1204 1174 1146 1118 1095 1075 1063 1054 1040 1019 1004 994 989 989 1002 1014 1020 1029 1044
1102 1097 1101 1109 1113 1121 1137 1150 1164 1177 1182 1192 1214 1245 1261 1275 1289 1297 1306 1318 1333 1352 1369 1385 1407 1432 1456 1475 1493 1511 1527 1542 1556 1567 1573 1581 1593 1607 1618 1626 1639 1649 1661 1677 1692 1692 1684 1676 1668 1655 1640 1628 1617 1601 1591 1589 1585 1576 1566 1552 1539 1531 1527 1519 1512 1502 1501 1509 1512 1508 1506 1499 1500 1506 1500 1492 1487 1476 1468 1459 1449 1444 1444 1445 1443 1438 1435 1450 1470 1493 1514 1538 1565 1593 1617 1642 1673 1700 1735 1771 1804 1822 1814 1800 1771 1745 1722 1700 1678 1659 1639 1619 1601 1586 1577 1571 1570 1578 1587 1592 1597 1602 1604 1605 1608 1623 1640 1654 1660 1657 1651 1639 1626 1614 1602 1589 1573 1549 1524 1502 1464 1426 1392 1358 1328 1272 1268 1296 1305 1309 1304 1299 1298 1304 1309 1317 1327 1330 1343 1359 1374 1390 1411 1424 1430 1435 1434 1421 1395 1379 1370 1359 1350 1352 1364 1377 1394 1412 1434 1458 1480 1498 1525 1548 1556 1553 1549 1542 1519 1492 1465 1439 1416 1395 1373 1349 1326 1300 1275 1252 1225 1195 1163 1134 1109 1086 1066 1052 1039 1023 1005 991 984 990 1004 1018 1029 1035 1044 1058
1082 1077 1084 1097 1109 1120 1135 1149 1166 1180 1187 1195 1208 1223 1248 1265 1283 1293 1301 1314 1329 1347 1366 1389 1411 1433 1456 1475 1490 1505 1522 1540 1557 1568 1575 1582 1591 1601 1612 1623 1630 1637 1648 1665 1681 1691 1693 1688 1679 1667 1651 1637 1626 1614 1607 1604 1601 1594 1581 1567 1556 1550 1546 1536 1526 1515 1512 1520 1528 1527 1521 1516 1510 1518 1516 1509 1504 1495 1489 1484 1476 1468 1461 1460 1459 1454 1450 1446 1459 1481 1503 1526 1550 1572 1596 1623 1654 1683 1714 1749 1781 1805 1824 1817 1794 1769 1744 1720 1699 1680 1658 1637 1616 1601 1590 1583 1587 1594 1599 1604 1610 1614 1617 1619 1628 1639 1646 1661 1666 1664 1656 1635 1613 1594 1579 1563 1543 1520 1501 1478 1442 1407 1371 1338 1302 1269 1304 1315 1320 1322 1320 1316 1314 1314 1316 1320 1326 1338 1354 1368 1388 1407 1428 1446 1454 1460 1461 1454 1426 1420 1410 1396 1384 1378 1385 1398 1411 1423 1444 1463 1482 1504 1530 1553 1563 1560 1555 1534 1509 1484 1460 1439 1419 1397 1372 1346 1320 1295 1270 1245 1217 1187 1156 1125 1100 1080 1062 1044 1028 1010 996 985 989 1004 1020 1033 1047 1054 1062 1075
1065 1078 1089 1100 1111 1124 1134 1150 1165 1178 1186 1192 1198 1205 1225 1256 1279 1289 1296 1309 1325 1347 1367 1390 1411 1432 1454 1474 1487 1504 1522 1539 1556 1569 1575 1579 1585 1595 1606 1617 1620 1626 1639 1656 1670 1678 1687 1694 1688 1676 1658 1642 1632 1623 1621 1619 1618 1611 1597 1583 1574 1567 1561 1552 1544 1532 1528 1532 1540 1542 1537 1533 1529 1531 1534 1530 1523 1514 1508 1506 1503 1493 1483 1479 1476 1469 1467 1465 1466 1476 1496 1517 1537 1555 1577 1603 1632 1663 1695 1728 1756 1782 1809 1825 1817 1792 1766 1741 1720 1699 1676 1654 1632 1614 1602 1600 1604 1608 1613 1619 1625 1629 1631 1633 1639 1655 1660 1671 1666 1656 1647 1628 1605 1578 1554 1534 1513 1491 1473 1444 1415 1384 1350 1317 1267 1303 1322 1332 1338 1338 1336 1332 1330 1327 1326 1328 1332 1345 1367 1385 1402 1419 1438 1458 1475 1482 1487 1475 1465 1458 1450 1440 1424 1413 1410 1421 1433 1443 1453 1465 1484 1509 1531 1556 1551 1544 1534 1521 1500 1478 1459 1440 1420 1402 1379 1351 1321 1294 1270 1242 1212 1181 1150 1117 1090 1071 1052 1036 1018 1001 992 999 1006 1023 1038 1051 1063 1073 1080 1088
1070 1071 1080 1091 1101 1112 1128 1143 1156 1168 1179 1185 1190 1196 1208 1235 1271 1285 1291 1305 1325 1345 1366 1389 1415 1435 1454 1467 1484 1503 1523 1538 1551 1560 1573 1582 1590 1595 1597 1599 1606 1614 1627 1641 1651 1661 1672 1684 1689 1681 1664 1653 1643 1638 1634 1632 1632 1626 1614 1602 1592 1584 1577 1571 1561 1552 1545 1546 1551 1558 1554 1549 1549 1546 1553 1552 1542 1533 1527 1526 1524 1515 1502 1494 1489 1483 1482 1482 1483 1487 1491 1510 1527 1544 1563 1586 1611 1642 1676 1708 1735 1763 1798 1825 1834 1813 1787 1762 1740 1717 1694 1671 1646 1626 1618 1617 1620 1625 1631 1637 1642 1647 1651 1652 1657 1675 1681 1677 1665 1644 1626 1611 1587 1561 1538 1512 1486 1465 1442 1414 1385 1358 1329 1292 1306 1324 1335 1347 1355 1354 1351 1349 1347 1342 1337 1337 1342 1352 1377 1403 1421 1442 1459 1470 1496 1507 1511 1505 1500 1494 1485 1474 1459 1447 1442 1444 1453 1464 1470 1473 1481 1514 1540 1540 1530 1525 1515 1512 1496 1474 1457 1443 1425 1404 1380 1355 1326 1299 1273 1242 1209 1175 1146 1112 1084 1066 1044 1026 1012 999 1007 1015 1024 1040 1054 1067 1080 1089 1095 1099
1089 1086 1083 1083 1091 1103 1119 1134 1149 1161 1169 1174 1180 1188 1197 1217 1255 1283 1297 1308 1326 1348 1367 1389 1415 1437 1457 1473 1487 1505 1523 1538 1550 1562 1574 1582 1582 1580 1581 1590 1598 1604 1613 1623 1634 1646 1655 1664 1675 1674 1668 1668 1659 1654 1649 1648 1648 1645 1633 1619 1609 1603 1595 1588 1577 1571 1566 1565 1568 1575 1575 1569 1568 1566 1568 1573 1565 1554 1549 1545 1541 1530 1516 1508 1503 1498 1495 1495 1494 1502 1503 1504 1520 1540 1560 1580 1602 1631 1663 1692 1721 1756 1786 1819 1839 1832 1806 1781 1760 1738 1715 1691 1667 1647 1643 1641 1639 1642 1650 1657 1662 1666 1672 1677 1679 1681 1686 1673 1656 1634 1612 1585 1559 1536 1518 1495 1468 1439 1412 1385 1363 1346 1329 1302 1322 1340 1352 1359 1366 1369 1367 1367 1363 1358 1354 1351 1357 1367 1387 1409 1433 1459 1478 1501 1519 1529 1539 1536 1531 1524 1516 1505 1489 1477 1467 1466 1469 1480 1485 1487 1496 1514 1539 1528 1513 1507 1497 1495 1488 1472 1455 1437 1420 1397 1372 1351 1326 1298 1269 1239 1207 1174 1143 1108 1081 1060 1038 1019 1005 1013 1022 1031 1041 1053 1068 1081 1095 1105 1110 1113
1111 1106 1099 1091 1085 1098 1112 1126 1141 1152 1159 1163 1169 1177 1187 1203 1240 1286 1304 1316 1331 1348 1365 1385 1409 1434 1454 1471 1488 1513 1525 1538 1548 1562 1569 1566 1561 1562 1573 1583 1590 1596 1600 1606 1617 1625 1632 1644 1653 1654 1657 1670 1671 1666 1663 1664 1666 1664 1652 1638 1629 1621 1612 1602 1593 1589 1586 1582 1582 1588 1593 1590 1592 1588 1584 1594 1589 1578 1569 1561 1552 1541 1532 1525 1518 1513 1508 1505 1503 1508 1512 1511 1520 1538 1559 1578 1601 1627 1657 1684 1712 1748 1777 1802 1827 1842 1825 1801 1778 1758 1738 1715 1693 1682 1672 1670 1666 1665 1670 1678 1684 1685 1689 1699 1696 1691 1676 1660 1643 1622 1597 1569 1538 1511 1494 1472 1442 1411 1387 1377 1375 1355 1328 1318 1329 1351 1368 1377 1384 1384 1386 1386 1381 1376 1373 1367 1372 1383 1398 1415 1435 1458 1483 1510 1534 1551 1566 1569 1563 1549 1544 1534 1521 1505 1492 1486 1487 1491 1497 1504 1517 1532 1530 1514 1498 1486 1476 1474 1471 1462 1448 1429 1409 1387 1363 1344 1323 1296 1264 1233 1203 1167 1132 1100 1072 1053 1032 1015 1013 1025 1037 1045 1057 1070 1083 1094 1105 1116 1124 1129
1131 1125 1115 1105 1098 1098 1108 1120 1133 1141 1147 1152 1160 1170 1180 1194 1227 1276 1302 1317 1329 1347 1363 1380 1406 1431 1453 1473 1492 1512 1522 1534 1544 1553 1555 1546 1541 1550 1564 1574 1579 1584 1578 1574 1586 1599 1605 1613 1625 1632 1643 1654 1661 1664 1669 1675 1679 1677 1668 1659 1648 1638 1628 1617 1613 1610 1604 1596 1595 1601 1609 1611 1610 1611 1607 1619 1616 1602 1588 1573 1560 1552 1545 1540 1532 1527 1520 1514 1512 1514 1523 1524 1529 1542 1556 1576 1599 1626 1653 1678 1706 1734 1760 1786 1814 1838 1841 1824 1800 1777 1758 1739 1729 1718 1706 1699 1696 1695 1696 1702 1710 1708 1705 1701 1692 1683 1671 1655 1635 1612 1585 1556 1526 1495 1466 1439 1418 1404 1398 1397 1379 1354 1329 1331 1347 1361 1380 1394 1403 1405 1406 1403 1398 1393 1387 1381 1382 1395 1414 1430 1442 1462 1487 1512 1534 1551 1568 1587 1592 1579 1572 1564 1549 1531 1519 1516 1511 1503 1509 1519 1527 1525 1518 1501 1482 1462 1451 1449 1447 1442 1426 1414 1399 1381 1361 1341 1320 1293 1259 1224 1192 1160 1129 1099 1071 1043 1022 1012 1022 1037 1050 1060 1072 1085 1095 1105 1115 1125 1135 1145
1148 1140 1128 1119 1113 1111 1110 1111 1123 1133 1138 1141 1149 1164 1178 1192 1208 1253 1294 1315 1329 1348 1363 1376 1395 1420 1444 1465 1485 1502 1514 1524 1533 1540 1538 1530 1529 1535 1548 1560 1566 1563 1556 1556 1563 1575 1587 1597 1604 1612 1624 1635 1642 1647 1655 1661 1673 1676 1675 1676 1664 1654 1643 1636 1631 1626 1621 1612 1610 1616 1625 1629 1632 1632 1628 1636 1635 1620 1603 1585 1571 1565 1557 1552 1546 1539 1529 1523 1521 1523 1534 1538 1539 1550 1562 1573 1598 1624 1648 1674 1701 1732 1757 1783 1812 1837 1855 1843 1822 1800 1779 1771 1765 1753 1741 1728 1723 1723 1724 1727 1732 1721 1708 1694 1682 1673 1661 1645 1624 1599 1571 1545 1513 1480 1458 1440 1425 1417 1415 1405 1384 1362 1339 1338 1354 1376 1388 1402 1415 1419 1420 1421 1416 1411 1405 1400 1403 1413 1430 1448 1462 1480 1502 1520 1539 1555 1572 1590 1602 1606 1603 1594 1574 1559 1548 1544 1532 1528 1528 1529 1515 1505 1496 1485 1466 1445 1430 1428 1421 1411 1392 1384 1374 1357 1342 1325 1304 1278 1247 1220 1191 1156 1124 1095 1069 1042 1020 1021 1032 1046 1062 1074 1085 1096 1102 1111 1123 1134 1145 1157
1159 1149 1138 1131 1127 1124 1122 1121 1122 1124 1129 1132 1140 1156 1173 1187 1200 1229 1289 1316 1329 1345 1361 1372 1387 1409 1433 1454 1474 1491 1505 1513 1518 1523 1521 1521 1520 1524 1535 1546 1546 1542 1544 1545 1552 1561 1572 1581 1588 1595 1606 1616 1623 1629 1635 1639 1646 1656 1668 1678 1679 1670 1661 1655 1649 1642 1635 1628 1626 1631 1639 1649 1654 1652 1645 1648 1646 1634 1617 1598 1584 1577 1568 1562 1557 1548 1539 1533 1532 1534 1539 1543 1547 1557 1571 1584 1597 1621 1645 1671 1700 1730 1757 1782 1811 1838 1861 1859 1844 1834 1816 1804 1796 1781 1770 1754 1744 1746 1737 1731 1725 1716 1704 1690 1677 1665 1654 1635 1611 1585 1560 1536 1513 1491 1472 1453 1447 1436 1425 1408 1389 1370 1347 1345 1361 1381 1402 1411 1423 1432 1433 1434 1434 1431 1426 1425 1430 1438 1453 1471 1486 1505 1524 1542 1559 1574 1586 1599 1617 1634 1632 1621 1604 1586 1578 1568 1554 1546 1552 1535 1511 1486 1473 1464 1449 1430 1412 1404 1393 1386 1373 1358 1351 1337 1332 1319 1295 1258 1230 1206 1177 1142 1109 1086 1064 1041 1021 1032 1043 1054 1067 1077 1089 1102 1109 1119 1131 1143 1153 1163
1170 1161 1150 1143 1140 1138 1135 1135 1135 1134 1134 1134 1139 1154 1168 1182 1195 1217 1277 1309 1322 1338 1351 1362 1377 1397 1420 1443 1464 1481 1500 1504 1508 1508 1507 1506 1508 1512 1520 1526 1525 1527 1530 1535 1543 1553 1560 1565 1571 1580 1588 1597 1605 1611 1614 1617 1625 1636 1651 1665 1676 1680 1679 1675 1669 1662 1651 1643 1639 1644 1654 1665 1677 1675 1664 1660 1656 1644 1632 1611 1596 1589 1580 1571 1564 1558 1550 1543 1543 1546 1546 1551 1560 1568 1578 1595 1610 1623 1645 1671 1701 1731 1756 1780 1812 1842 1866 1874 1869 1856 1840 1832 1817 1798 1781 1765 1749 1738 1729 1722 1717 1710 1699 1687 1675 1665 1652 1629 1607 1586 1566 1546 1523 1499 1479 1477 1473 1455 1434 1412 1391 1371 1349 1353 1372 1389 1406 1422 1432 1443 1448 1450 1451 1449 1449 1453 1458 1463 1478 1495 1513 1531 1546 1563 1581 1597 1612 1626 1641 1652 1651 1639 1620 1606 1598 1588 1575 1567 1557 1534 1510 1482 1460 1449 1434 1414 1392 1374 1363 1357 1342 1331 1320 1308 1302 1292 1274 1247 1217 1187 1159 1132 1106 1083 1062 1041 1032 1046 1059 1067 1077 1084 1095 1109 1120 1130 1141 1151 1160 1169
1183 1172 1163 1156 1153 1152 1148 1148 1147 1148 1150 1156 1157 1164 1170 1179 1190 1205 1244 1297 1314 1326 1336 1349 1366 1387 1409 1432 1451 1467 1482 1492 1496 1494 1491 1488 1491 1496 1501 1502 1505 1511 1517 1526 1537 1545 1549 1548 1552 1563 1571 1579 1586 1591 1594 1598 1606 1616 1629 1648 1661 1678 1693 1694 1691 1684 1669 1657 1651 1658 1668 1681 1693 1690 1681 1679 1670 1658 1645 1623 1607 1603 1595 1584 1576 1569 1561 1553 1552 1557 1555 1561 1573 1581 1591 1609 1625 1638 1651 1675 1705 1734 1760 1785 1815 1843 1862 1876 1879 1871 1857 1841 1822 1802 1783 1766 1750 1738 1731 1727 1723 1718 1711 1701 1691 1678 1661 1640 1619 1599 1577 1556 1536 1509 1501 1505 1487 1467 1445 1416 1387 1364 1359 1367 1376 1392 1410 1426 1440 1449 1457 1460 1465 1467 1474 1482 1486 1487 1501 1517 1536 1553 1567 1585 1603 1620 1637 1652 1658 1661 1647 1628 1613 1604 1593 1585 1582 1578 1557 1531 1508 1482 1455 1436 1418 1397 1375 1355 1336 1328 1311 1303 1295 1283 1274 1263 1248 1233 1212 1185 1158 1130 1104 1082 1062 1043 1044 1063 1076 1082 1088 1095 1102 1115 1128 1141 1151 1161 1169 1179
1189 1179 1173 1169 1167 1164 1160 1158 1160 1162 1169 1174 1176 1181 1187 1191 1190 1194 1217 1278 1305 1316 1325 1340 1357 1376 1397 1418 1435 1448 1461 1472 1478 1478 1473 1469 1469 1470 1475 1481 1488 1494 1504 1515 1526 1533 1538 1537 1539 1550 1557 1563 1569 1574 1578 1583 1591 1601 1616 1638 1653 1673 1696 1709 1710 1701 1684 1671 1668 1679 1688 1697 1709 1703 1695 1692 1686 1674 1657 1635 1620 1616 1609 1599 1590 1579 1571 1564 1566 1570 1568 1572 1587 1599 1609 1626 1642 1657 1671 1684 1708 1736 1763 1792 1820 1845 1856 1862 1868 1873 1865 1855 1840 1824 1806 1787 1772 1758 1748 1741 1736 1733 1728 1719 1707 1692 1673 1651 1630 1611 1590 1569 1547 1527 1527 1517 1493 1468 1441 1410 1382 1363 1377 1386 1387 1398 1416 1432 1447 1458 1463 1467 1473 1485 1497 1507 1511 1512 1520 1535 1554 1571 1587 1606 1624 1642 1662 1669 1660 1641 1626 1608 1591 1587 1579 1572 1573 1570 1551 1525 1500 1475 1450 1424 1402 1381 1356 1334 1313 1302 1289 1277 1268 1258 1249 1238 1226 1215 1200 1180 1154 1127 1102 1080 1061 1043 1056 1070 1087 1091 1096 1102 1109 1123 1136 1151 1164 1173 1180 1188
1190 1183 1182 1178 1176 1174 1172 1171 1173 1178 1184 1192 1195 1199 1203 1203 1200 1202 1210 1248 1297 1311 1321 1333 1347 1365 1384 1404 1419 1432 1439 1446 1455 1455 1453 1449 1449 1452 1458 1467 1474 1481 1491 1501 1510 1518 1526 1529 1531 1537 1544 1551 1556 1560 1564 1569 1579 1592 1607 1628 1639 1657 1678 1707 1713 1709 1694 1686 1690 1698 1700 1712 1721 1717 1709 1709 1705 1690 1673 1652 1637 1633 1622 1612 1601 1588 1580 1576 1580 1582 1579 1584 1601 1617 1629 1646 1662 1679 1696 1709 1721 1742 1771 1799 1822 1830 1831 1834 1839 1843 1847 1852 1854 1847 1834 1815 1799 1781 1771 1760 1753 1749 1741 1729 1716 1700 1682 1662 1641 1623 1603 1582 1558 1550 1537 1513 1488 1463 1435 1406 1381 1378 1389 1399 1402 1408 1421 1435 1449 1462 1472 1479 1487 1497 1512 1527 1533 1535 1537 1546 1564 1584 1601 1620 1641 1660 1670 1661 1643 1624 1605 1591 1576 1572 1567 1556 1555 1551 1541 1518 1491 1465 1443 1417 1391 1366 1340 1314 1293 1277 1265 1252 1243 1233 1226 1220 1208 1196 1181 1168 1145 1123 1101 1078 1055 1045 1065 1078 1087 1099 1108 1115 1122 1137 1152 1165 1177 1186 1194 1201
1194 1190 1192 1190 1186 1185 1186 1189 1189 1194 1200 1210 1212 1215 1217 1216 1220 1230 1249 1272 1288 1308 1316 1326 1340 1357 1375 1392 1406 1415 1420 1426 1434 1437 1435 1433 1436 1440 1446 1457 1464 1471 1482 1492 1498 1505 1512 1517 1521 1526 1532 1538 1543 1547 1552 1557 1569 1584 1597 1612 1625 1642 1667 1687 1698 1699 1699 1695 1698 1707 1712 1723 1733 1729 1724 1730 1726 1711 1692 1675 1661 1650 1635 1622 1609 1595 1589 1588 1593 1593 1593 1602 1620 1638 1650 1669 1686 1705 1724 1737 1750 1765 1793 1812 1808 1804 1804 1807 1811 1815 1819 1825 1839 1849 1854 1841 1825 1807 1793 1781 1770 1761 1749 1737 1724 1707 1692 1674 1653 1635 1616 1595 1572 1554 1532 1504 1479 1453 1429 1404 1383 1385 1396 1407 1417 1421 1425 1435 1448 1465 1480 1491 1503 1513 1526 1542 1554 1558 1559 1566 1580 1597 1614 1638 1654 1657 1648 1636 1620 1605 1588 1572 1559 1554 1545 1534 1536 1533 1532 1511 1485 1459 1438 1414 1390 1365 1335 1304 1278 1258 1244 1228 1216 1209 1205 1200 1190 1177 1164 1155 1133 1111 1098 1077 1052 1049 1069 1085 1096 1106 1121 1128 1135 1149 1165 1180 1192 1201 1210 1217
1213 1202 1204 1202 1198 1198 1204 1210 1211 1214 1219 1228 1240 1244 1248 1251 1270 1290 1299 1307 1308 1307 1312 1319 1332 1349 1366 1381 1394 1400 1405 1410 1417 1420 1421 1422 1425 1431 1438 1449 1457 1465 1477 1487 1494 1499 1503 1509 1514 1519 1523 1527 1531 1538 1545 1553 1564 1577 1589 1601 1617 1634 1654 1676 1682 1684 1686 1689 1694 1704 1716 1729 1741 1741 1740 1753 1748 1733 1718 1699 1688 1670 1651 1634 1621 1609 1602 1603 1605 1606 1614 1627 1644 1658 1674 1693 1710 1727 1749 1765 1780 1792 1800 1802 1789 1778 1778 1780 1783 1786 1792 1800 1811 1824 1833 1837 1840 1827 1809 1794 1781 1771 1758 1747 1734 1718 1705 1691 1671 1652 1629 1611 1580 1550 1528 1500 1475 1451 1429 1408 1396 1392 1403 1418 1428 1438 1437 1441 1453 1472 1489 1502 1515 1526 1537 1551 1564 1574 1582 1588 1600 1618 1635 1650 1652 1637 1625 1613 1599 1583 1564 1554 1542 1535 1525 1516 1517 1520 1518 1502 1482 1457 1434 1413 1390 1363 1334 1306 1279 1253 1227 1208 1194 1186 1183 1181 1173 1158 1145 1142 1126 1104 1088 1072 1050 1056 1073 1093 1107 1117 1131 1140 1148 1160 1177 1196 1215 1225 1231 1235
1257 1225 1223 1217 1213 1216 1227 1237 1244 1250 1256 1267 1303 1309 1313 1315 1321 1324 1326 1328 1326 1324 1315 1317 1326 1341 1357 1372 1383 1389 1393 1399 1405 1408 1411 1415 1418 1421 1428 1439 1451 1461 1471 1480 1488 1494 1498 1502 1508 1514 1517 1519 1524 1533 1541 1548 1558 1569 1580 1593 1610 1628 1645 1658 1666 1669 1672 1675 1680 1689 1708 1727 1738 1747 1757 1769 1765 1752 1737 1720 1705 1688 1668 1651 1639 1629 1623 1620 1622 1627 1637 1652 1670 1682 1699 1718 1736 1754 1775 1791 1786 1781 1779 1773 1766 1754 1753 1753 1757 1761 1767 1780 1789 1796 1804 1809 1813 1817 1820 1807 1794 1784 1772 1760 1746 1731 1718 1705 1686 1661 1634 1605 1577 1555 1534 1510 1483 1458 1435 1415 1414 1398 1410 1431 1442 1449 1455 1457 1464 1479 1496 1511 1524 1534 1543 1556 1570 1582 1591 1600 1616 1636 1649 1649 1630 1616 1605 1591 1578 1561 1545 1535 1525 1517 1507 1499 1500 1503 1505 1491 1472 1451 1429 1409 1387 1359 1331 1306 1281 1255 1228 1198 1177 1168 1162 1160 1156 1140 1126 1121 1111 1096 1083 1066 1053 1065 1082 1101 1118 1128 1135 1148 1161 1173 1188 1211 1230 1243 1249 1254
1302 1277 1264 1249 1244 1251 1269 1287 1301 1311 1319 1327 1345 1351 1347 1344 1343 1341 1340 1341 1338 1333 1326 1318 1325 1336 1350 1363 1373 1379 1382 1388 1393 1397 1400 1406 1412 1413 1421 1431 1445 1452 1461 1471 1480 1487 1493 1498 1503 1508 1510 1511 1518 1525 1532 1540 1551 1565 1576 1590 1606 1626 1641 1652 1655 1661 1661 1663 1665 1677 1698 1712 1722 1734 1754 1772 1774 1766 1756 1740 1723 1706 1687 1670 1659 1653 1651 1641 1642 1649 1659 1672 1692 1707 1725 1746 1773 1784 1788 1777 1764 1755 1751 1745 1741 1729 1728 1727 1729 1737 1748 1755 1758 1762 1772 1779 1785 1790 1795 1803 1807 1797 1787 1775 1756 1734 1718 1703 1686 1664 1640 1616 1593 1570 1547 1515 1493 1470 1447 1439 1434 1417 1419 1442 1456 1466 1477 1479 1486 1494 1505 1520 1534 1546 1553 1561 1572 1586 1596 1607 1622 1637 1643 1628 1610 1595 1582 1568 1555 1539 1523 1514 1505 1497 1489 1481 1483 1488 1494 1480 1462 1443 1423 1403 1378 1352 1327 1301 1281 1256 1227 1200 1181 1165 1149 1144 1138 1123 1107 1100 1091 1086 1081 1066 1061 1072 1087 1107 1126 1141 1149 1158 1170 1186 1201 1220 1241 1254 1267 1273
1348 1339 1323 1307 1309 1314 1327 1338 1346 1353 1356 1355 1362 1365 1359 1357 1359 1356 1355 1351 1346 1339 1334 1330 1325 1334 1347 1357 1364 1369 1373 1377 1383 1387 1391 1397 1402 1404 1412 1422 1433 1443 1455 1466 1475 1483 1491 1499 1503 1505 1507 1507 1511 1521 1526 1535 1549 1563 1574 1586 1601 1626 1633 1641 1643 1648 1648 1651 1655 1667 1685 1696 1705 1716 1734 1756 1775 1782 1775 1760 1742 1724 1707 1694 1685 1676 1668 1659 1658 1669 1679 1692 1713 1732 1755 1775 1790 1783 1767 1752 1740 1729 1723 1718 1709 1703 1702 1702 1707 1714 1723 1727 1728 1732 1743 1752 1758 1763 1775 1788 1809 1805 1796 1781 1763 1746 1730 1713 1696 1676 1649 1622 1598 1572 1550 1530 1509 1487 1470 1465 1463 1443 1437 1452 1474 1487 1498 1505 1512 1520 1529 1537 1545 1555 1561 1567 1579 1592 1602 1611 1623 1632 1621 1605 1586 1571 1558 1545 1530 1514 1501 1495 1488 1480 1476 1471 1471 1477 1483 1474 1456 1435 1416 1391 1365 1341 1322 1297 1277 1253 1225 1204 1184 1168 1153 1141 1128 1119 1108 1095 1079 1068 1069 1064 1069 1081 1097 1120 1138 1156 1166 1176 1187 1199 1207 1222 1241 1259 1272 1279
1379 1374 1363 1356 1353 1355 1360 1364 1369 1372 1371 1367 1370 1373 1370 1369 1369 1368 1367 1360 1354 1346 1343 1343 1337 1336 1344 1351 1357 1362 1367 1371 1374 1379 1386 1390 1392 1396 1406 1419 1429 1440 1451 1461 1471 1480 1488 1497 1501 1503 1504 1501 1504 1513 1520 1531 1544 1558 1570 1586 1600 1617 1623 1626 1629 1632 1630 1636 1645 1659 1668 1678 1689 1700 1714 1739 1765 1787 1796 1781 1762 1744 1730 1722 1714 1704 1689 1679 1678 1687 1699 1714 1738 1765 1784 1793 1780 1762 1746 1730 1716 1704 1697 1692 1685 1678 1677 1681 1686 1691 1696 1700 1703 1707 1717 1725 1731 1746 1758 1771 1793 1808 1805 1792 1775 1759 1742 1725 1703 1679 1650 1623 1601 1584 1566 1547 1526 1507 1500 1496 1485 1469 1461 1471 1487 1506 1518 1533 1541 1548 1557 1565 1570 1572 1570 1575 1585 1596 1604 1614 1626 1612 1599 1584 1563 1549 1536 1522 1506 1491 1483 1478 1473 1468 1465 1458 1458 1465 1477 1474 1455 1433 1410 1380 1358 1336 1319 1295 1272 1252 1230 1207 1189 1172 1158 1147 1138 1128 1114 1103 1085 1073 1062 1060 1078 1092 1109 1124 1147 1169 1183 1195 1205 1215 1220 1228 1246 1259 1273 1285
1400 1393 1386 1379 1375 1375 1378 1382 1386 1386 1383 1379 1380 1382 1382 1381 1379 1377 1376 1371 1362 1353 1355 1359 1353 1348 1343 1347 1353 1360 1363 1367 1371 1373 1379 1384 1390 1397 1409 1420 1430 1439 1448 1456 1466 1476 1485 1493 1500 1503 1506 1504 1503 1510 1520 1534 1545 1557 1572 1585 1593 1604 1607 1607 1612 1617 1613 1617 1630 1642 1648 1658 1669 1681 1701 1728 1756 1779 1792 1800 1785 1769 1758 1751 1740 1727 1712 1704 1702 1710 1721 1738 1763 1788 1798 1782 1760 1740 1724 1709 1695 1683 1678 1670 1662 1655 1654 1660 1664 1667 1668 1671 1675 1679 1689 1700 1715 1729 1741 1755 1769 1798 1814 1803 1790 1773 1753 1727 1705 1686 1663 1637 1616 1600 1581 1561 1545 1536 1528 1522 1507 1493 1483 1488 1502 1524 1537 1555 1568 1576 1586 1593 1597 1599 1596 1595 1599 1602 1608 1617 1611 1597 1581 1566 1543 1529 1517 1502 1486 1472 1468 1463 1457 1454 1449 1441 1441 1451 1464 1468 1449 1427 1403 1376 1354 1334 1315 1292 1273 1257 1235 1213 1192 1179 1169 1159 1144 1128 1116 1105 1091 1074 1063 1070 1090 1105 1118 1134 1150 1171 1190 1207 1222 1234 1237 1240 1248 1261 1275 1295
1414 1412 1403 1396 1394 1393 1395 1396 1398 1397 1395 1392 1392 1394 1393 1393 1392 1390 1387 1382 1370 1366 1370 1370 1366 1360 1354 1351 1355 1363 1368 1371 1373 1377 1382 1387 1393 1403 1414 1422 1431 1440 1447 1455 1465 1476 1484 1493 1500 1506 1510 1511 1512 1515 1526 1539 1547 1561 1577 1587 1586 1585 1586 1588 1594 1598 1595 1600 1610 1619 1628 1640 1651 1666 1693 1721 1746 1761 1767 1780 1782 1778 1774 1771 1766 1750 1736 1730 1729 1739 1747 1764 1787 1799 1781 1760 1740 1722 1705 1688 1675 1664 1659 1649 1639 1632 1632 1637 1641 1645 1643 1644 1649 1655 1668 1685 1699 1712 1721 1733 1747 1776 1804 1811 1802 1778 1752 1729 1710 1692 1672 1650 1628 1611 1592 1579 1571 1563 1555 1549 1532 1517 1507 1510 1523 1545 1562 1578 1592 1601 1612 1620 1626 1626 1622 1620 1624 1626 1624 1617 1608 1589 1567 1549 1525 1506 1496 1486 1474 1460 1453 1447 1442 1438 1433 1427 1426 1434 1445 1452 1443 1423 1395 1372 1349 1328 1311 1294 1280 1263 1238 1217 1202 1194 1177 1159 1142 1127 1112 1097 1082 1070 1061 1081 1096 1110 1126 1144 1160 1173 1187 1207 1227 1242 1250 1257 1263 1277 1291 1304
1427 1426 1419 1414 1413 1412 1414 1414 1412 1408 1404 1401 1403 1407 1406 1405 1404 1401 1398 1391 1382 1381 1384 1383 1378 1376 1372 1366 1367 1375 1379 1380 1382 1387 1391 1394 1401 1409 1417 1424 1433 1441 1446 1453 1462 1474 1485 1495 1503 1510 1513 1514 1520 1525 1533 1541 1547 1562 1578 1583 1575 1569 1566 1567 1573 1575 1574 1580 1591 1594 1606 1620 1636 1660 1685 1711 1733 1736 1738 1750 1753 1752 1752 1758 1768 1766 1758 1752 1761 1764 1771 1781 1789 1784 1760 1735 1715 1698 1683 1666 1655 1643 1634 1625 1618 1610 1609 1614 1621 1627 1625 1624 1628 1638 1653 1667 1677 1690 1704 1718 1735 1762 1792 1812 1803 1777 1757 1736 1715 1694 1676 1658 1636 1620 1613 1606 1599 1590 1583 1574 1557 1545 1535 1535 1547 1566 1588 1599 1612 1625 1634 1644 1652 1652 1649 1648 1651 1641 1627 1610 1595 1578 1557 1536 1513 1488 1475 1467 1458 1446 1438 1433 1428 1422 1416 1413 1413 1419 1428 1438 1436 1418 1396 1376 1352 1332 1309 1299 1284 1263 1240 1226 1216 1199 1175 1159 1140 1124 1110 1094 1080 1067 1070 1085 1101 1116 1137 1152 1167 1183 1199 1211 1224 1239 1253 1263 1272 1285 1299 1310
1424 1432 1437 1435 1432 1431 1432 1432 1429 1422 1413 1408 1409 1417 1420 1420 1416 1412 1410 1404 1395 1391 1394 1396 1394 1390 1388 1383 1381 1386 1389 1392 1396 1401 1402 1403 1409 1416 1423 1430 1439 1447 1449 1452 1459 1470 1484 1496 1504 1512 1515 1517 1523 1531 1537 1541 1547 1561 1569 1567 1561 1555 1549 1547 1548 1550 1551 1559 1565 1570 1585 1602 1629 1652 1674 1696 1700 1702 1707 1719 1721 1721 1723 1727 1736 1748 1753 1760 1766 1771 1768 1765 1777 1774 1749 1714 1690 1672 1657 1645 1634 1621 1610 1601 1593 1588 1586 1592 1600 1604 1606 1607 1615 1624 1634 1648 1660 1674 1689 1706 1721 1745 1773 1796 1795 1781 1763 1745 1726 1704 1687 1672 1655 1648 1642 1632 1624 1616 1609 1595 1584 1573 1561 1557 1568 1586 1610 1621 1633 1647 1655 1662 1672 1675 1676 1668 1659 1644 1626 1607 1587 1564 1548 1529 1503 1480 1460 1449 1442 1433 1426 1420 1414 1406 1401 1400 1398 1403 1410 1421 1427 1413 1399 1383 1362 1338 1318 1301 1284 1270 1248 1235 1214 1192 1174 1157 1139 1121 1108 1091 1070 1059 1078 1093 1109 1127 1147 1165 1177 1190 1206 1218 1237 1244 1254 1267 1279 1292 1306 1318
1425 1437 1448 1452 1448 1447 1447 1447 1445 1439 1429 1419 1420 1429 1433 1437 1435 1429 1421 1416 1408 1403 1404 1406 1407 1402 1401 1398 1394 1394 1398 1402 1407 1410 1410 1409 1414 1423 1432 1437 1444 1452 1456 1457 1460 1468 1482 1495 1503 1513 1518 1521 1526 1533 1540 1544 1552 1555 1550 1547 1542 1538 1531 1526 1524 1527 1533 1540 1540 1546 1563 1593 1619 1642 1665 1685 1676 1668 1672 1686 1691 1691 1695 1699 1707 1719 1728 1737 1744 1745 1742 1749 1764 1757 1726 1693 1667 1648 1633 1625 1615 1601 1591 1582 1573 1569 1567 1572 1576 1579 1583 1593 1604 1612 1621 1635 1647 1661 1677 1693 1709 1729 1758 1782 1799 1792 1773 1757 1741 1719 1703 1694 1688 1688 1673 1656 1647 1641 1633 1616 1605 1596 1583 1581 1592 1605 1617 1635 1652 1668 1677 1685 1691 1689 1679 1668 1654 1639 1623 1604 1583 1559 1535 1516 1495 1475 1456 1438 1429 1422 1416 1409 1403 1396 1390 1389 1385 1384 1392 1404 1414 1419 1409 1388 1362 1343 1323 1304 1293 1278 1260 1229 1212 1197 1176 1155 1135 1116 1099 1078 1060 1069 1088 1106 1123 1141 1159 1177 1192 1203 1214 1229 1239 1253 1269 1282 1295 1309 1318 1326
1428 1441 1451 1457 1460 1459 1461 1462 1458 1454 1446 1437 1437 1443 1446 1450 1451 1446 1436 1429 1423 1416 1417 1415 1415 1413 1415 1412 1410 1406 1406 1408 1413 1416 1416 1417 1422 1430 1440 1444 1449 1457 1462 1465 1465 1471 1483 1497 1508 1519 1525 1525 1530 1537 1545 1551 1552 1544 1535 1528 1521 1518 1511 1508 1504 1508 1515 1518 1516 1524 1552 1582 1608 1633 1656 1656 1648 1641 1643 1655 1664 1662 1666 1671 1679 1691 1702 1710 1715 1715 1719 1734 1746 1732 1706 1675 1648 1627 1615 1609 1598 1584 1574 1562 1555 1552 1550 1551 1554 1556 1564 1577 1589 1601 1612 1624 1635 1647 1663 1681 1697 1718 1748 1780 1812 1804 1789 1773 1754 1734 1723 1723 1720 1713 1701 1687 1675 1666 1653 1635 1623 1615 1604 1605 1615 1627 1635 1645 1659 1679 1697 1709 1699 1686 1673 1661 1646 1631 1615 1595 1575 1551 1525 1500 1485 1467 1449 1432 1420 1412 1405 1397 1393 1388 1382 1379 1374 1370 1378 1392 1403 1417 1408 1387 1364 1345 1327 1311 1293 1273 1250 1227 1210 1191 1168 1149 1130 1109 1090 1072 1074 1089 1106 1122 1137 1155 1177 1194 1206 1219 1230 1245 1257 1270 1293 1300 1308 1315 1326 1339
1422 1438 1446 1454 1464 1469 1472 1472 1469 1465 1460 1452 1451 1458 1461 1459 1460 1459 1450 1441 1432 1430 1430 1428 1428 1427 1430 1426 1424 1419 1417 1416 1418 1423 1425 1426 1432 1440 1450 1457 1463 1467 1469 1471 1472 1479 1489 1501 1515 1525 1528 1528 1536 1546 1553 1549 1540 1528 1519 1511 1502 1502 1496 1492 1487 1489 1496 1498 1500 1521 1549 1579 1603 1625 1637 1630 1623 1615 1613 1620 1625 1631 1635 1643 1651 1662 1672 1679 1685 1690 1703 1717 1724 1706 1683 1657 1631 1608 1595 1586 1577 1564 1554 1545 1539 1536 1531 1529 1530 1538 1550 1562 1575 1588 1601 1612 1623 1636 1650 1668 1689 1715 1754 1783 1806 1812 1804 1788 1769 1757 1757 1758 1754 1748 1734 1718 1707 1687 1669 1657 1645 1638 1628 1628 1636 1646 1655 1665 1676 1695 1716 1715 1698 1678 1661 1648 1633 1617 1601 1584 1564 1539 1514 1491 1472 1458 1441 1427 1417 1407 1393 1382 1379 1378 1373 1368 1363 1359 1362 1374 1386 1398 1402 1387 1372 1352 1331 1307 1285 1264 1243 1223 1204 1183 1161 1139 1117 1098 1081 1080 1095 1112 1126 1141 1157 1173 1193 1210 1220 1232 1247 1261 1273 1289 1313 1321 1325 1331 1338 1344
1419 1433 1442 1450 1463 1477 1481 1479 1477 1476 1474 1470 1468 1473 1476 1471 1468 1467 1461 1452 1442 1440 1443 1443 1441 1442 1444 1440 1437 1432 1430 1427 1428 1429 1434 1437 1441 1449 1460 1471 1477 1478 1477 1476 1480 1491 1501 1511 1526 1533 1537 1539 1549 1560 1553 1537 1523 1510 1501 1491 1481 1483 1479 1476 1474 1474 1475 1482 1500 1521 1548 1577 1600 1615 1615 1605 1599 1589 1584 1586 1590 1594 1605 1614 1619 1628 1637 1645 1660 1676 1689 1700 1699 1679 1656 1634 1612 1591 1574 1560 1550 1542 1532 1523 1519 1515 1511 1508 1513 1523 1536 1551 1564 1579 1593 1605 1619 1633 1646 1664 1694 1721 1745 1768 1794 1814 1815 1800 1788 1790 1793 1793 1789 1779 1762 1750 1734 1715 1695 1678 1667 1659 1647 1647 1656 1664 1676 1687 1697 1712 1722 1705 1687 1669 1652 1637 1620 1601 1586 1572 1552 1525 1502 1481 1462 1447 1434 1423 1414 1405 1394 1382 1373 1370 1366 1360 1354 1347 1346 1356 1368 1383 1396 1382 1368 1352 1331 1300 1275 1254 1230 1210 1193 1173 1149 1123 1104 1088 1084 1101 1122 1134 1146 1162 1178 1194 1207 1224 1235 1248 1264 1281 1295 1307 1324 1341 1344 1349 1354 1358
1419 1431 1439 1451 1465 1486 1488 1487 1485 1486 1489 1488 1485 1485 1487 1481 1482 1479 1472 1462 1456 1456 1458 1457 1454 1454 1456 1452 1450 1450 1444 1442 1441 1440 1443 1448 1449 1456 1468 1479 1488 1489 1486 1483 1487 1498 1511 1523 1535 1544 1550 1553 1561 1558 1543 1523 1506 1491 1480 1471 1461 1463 1459 1459 1456 1453 1467 1488 1507 1527 1550 1576 1598 1599 1591 1580 1570 1563 1559 1557 1553 1557 1566 1577 1582 1591 1603 1620 1640 1658 1673 1682 1672 1651 1627 1606 1589 1572 1555 1539 1526 1520 1513 1506 1501 1498 1492 1497 1506 1518 1529 1545 1561 1576 1593 1608 1624 1639 1655 1677 1694 1706 1733 1761 1787 1807 1814 1814 1816 1821 1826 1826 1817 1802 1793 1776 1761 1740 1718 1700 1689 1679 1668 1666 1675 1684 1697 1709 1719 1727 1720 1699 1677 1655 1642 1625 1607 1586 1570 1554 1532 1510 1488 1469 1452 1437 1424 1416 1410 1404 1397 1390 1381 1370 1358 1352 1345 1336 1332 1339 1350 1367 1379 1371 1353 1333 1315 1290 1263 1240 1216 1199 1183 1161 1138 1114 1095 1084 1100 1120 1137 1150 1160 1173 1193 1215 1229 1243 1256 1269 1284 1300 1317 1329 1342 1352 1363 1365 1368 1373
1422 1431 1441 1455 1469 1482 1492 1498 1498 1498 1499 1498 1496 1494 1495 1494 1498 1495 1484 1474 1472 1472 1474 1472 1464 1467 1469 1470 1464 1466 1464 1456 1454 1454 1453 1454 1458 1466 1477 1485 1491 1496 1496 1494 1496 1505 1518 1531 1543 1552 1558 1560 1557 1546 1529 1509 1490 1475 1463 1452 1446 1445 1441 1440 1434 1444 1467 1489 1509 1526 1549 1573 1585 1576 1565 1552 1539 1532 1530 1529 1520 1520 1526 1538 1548 1567 1587 1604 1623 1646 1664 1658 1639 1620 1600 1582 1566 1549 1535 1520 1507 1501 1494 1487 1482 1477 1483 1491 1503 1518 1531 1548 1564 1586 1601 1618 1632 1645 1657 1666 1680 1701 1728 1755 1778 1797 1812 1827 1833 1841 1852 1850 1836 1829 1815 1800 1787 1766 1742 1722 1712 1703 1693 1690 1699 1704 1714 1727 1738 1735 1719 1700 1678 1655 1634 1615 1597 1580 1560 1540 1518 1496 1476 1457 1442 1427 1415 1407 1402 1400 1399 1396 1389 1376 1361 1344 1333 1324 1320 1323 1331 1343 1357 1362 1349 1325 1298 1273 1249 1227 1207 1189 1169 1146 1126 1106 1087 1098 1117 1134 1151 1166 1180 1194 1212 1229 1247 1262 1276 1291 1305 1319 1332 1350 1370 1376 1382 1388 1390 1392
1423 1433 1446 1460 1474 1485 1497 1509 1514 1511 1508 1505 1502 1506 1509 1513 1513 1507 1497 1488 1486 1486 1487 1483 1478 1483 1487 1481 1477 1481 1479 1473 1469 1469 1465 1462 1464 1471 1480 1490 1495 1498 1501 1504 1508 1516 1529 1541 1551 1560 1563 1563 1549 1534 1516 1495 1477 1464 1449 1435 1426 1424 1422 1424 1429 1446 1467 1491 1509 1527 1547 1563 1563 1551 1538 1521 1505 1499 1498 1497 1489 1488 1500 1526 1545 1570 1593 1609 1628 1651 1645 1627 1606 1586 1571 1557 1543 1526 1512 1500 1485 1478 1473 1466 1463 1473 1480 1491 1504 1519 1536 1554 1572 1586 1600 1617 1629 1636 1643 1661 1679 1700 1725 1749 1771 1790 1804 1818 1831 1845 1863 1864 1861 1853 1837 1822 1807 1787 1760 1744 1733 1725 1716 1712 1722 1725 1733 1745 1750 1740 1723 1704 1681 1656 1635 1616 1596 1572 1553 1528 1502 1480 1462 1446 1432 1418 1407 1401 1399 1397 1397 1395 1391 1380 1362 1342 1321 1310 1307 1307 1312 1321 1331 1337 1339 1324 1300 1276 1250 1226 1205 1182 1157 1134 1116 1097 1092 1109 1127 1143 1162 1179 1196 1212 1227 1241 1254 1279 1293 1308 1325 1338 1350 1364 1377 1395 1403 1409 1416 1418
1431 1441 1454 1472 1481 1491 1506 1525 1527 1523 1516 1509 1507 1515 1520 1524 1525 1520 1511 1503 1501 1497 1497 1497 1493 1497 1499 1492 1489 1498 1494 1488 1485 1483 1479 1475 1471 1472 1481 1491 1497 1503 1507 1511 1520 1527 1539 1551 1561 1567 1571 1555 1539 1522 1503 1482 1467 1455 1439 1422 1411 1405 1403 1410 1432 1452 1475 1499 1521 1538 1554 1566 1546 1527 1513 1496 1480 1471 1466 1462 1458 1480 1507 1531 1550 1568 1584 1601 1606 1600 1599 1592 1574 1556 1543 1531 1518 1503 1488 1476 1463 1455 1451 1449 1461 1472 1480 1491 1503 1519 1538 1559 1577 1588 1599 1610 1612 1622 1639 1660 1680 1700 1723 1745 1768 1787 1799 1812 1824 1837 1854 1871 1884 1879 1865 1845 1828 1808 1784 1766 1755 1747 1740 1735 1748 1756 1757 1766 1761 1743 1728 1709 1686 1661 1637 1615 1594 1567 1540 1512 1486 1465 1449 1435 1420 1407 1400 1397 1395 1394 1397 1397 1391 1377 1356 1336 1315 1300 1293 1290 1293 1297 1301 1305 1307 1310 1297 1282 1259 1236 1211 1185 1153 1128 1110 1095 1106 1119 1134 1154 1173 1193 1215 1233 1248 1261 1273 1295 1311 1326 1342 1357 1370 1381 1391 1405 1422 1431 1438 1427
1444 1453 1464 1479 1491 1500 1513 1530 1536 1531 1523 1516 1516 1525 1530 1533 1538 1534 1525 1515 1512 1510 1510 1510 1507 1508 1511 1506 1503 1510 1511 1509 1504 1497 1493 1488 1481 1480 1485 1494 1501 1506 1514 1521 1532 1540 1548 1560 1570 1577 1567 1547 1528 1510 1491 1471 1455 1441 1425 1409 1396 1388 1385 1410 1436 1457 1479 1505 1528 1546 1561 1558 1538 1514 1490 1475 1459 1447 1439 1438 1457 1484 1511 1534 1555 1571 1584 1581 1569 1556 1553 1552 1540 1527 1515 1504 1492 1479 1468 1457 1446 1439 1439 1453 1463 1474 1482 1491 1505 1522 1541 1560 1577 1587 1592 1594 1605 1619 1637 1658 1679 1699 1721 1744 1766 1783 1792 1803 1817 1829 1845 1863 1881 1896 1888 1872 1854 1836 1808 1790 1779 1772 1765 1761 1780 1781 1783 1782 1768 1752 1737 1716 1698 1673 1645 1615 1591 1563 1532 1502 1475 1455 1439 1426 1413 1402 1398 1394 1389 1387 1391 1394 1389 1375 1353 1330 1310 1298 1284 1275 1273 1274 1273 1275 1278 1283 1281 1272 1264 1242 1205 1178 1149 1123 1104 1106 1121 1134 1150 1169 1185 1204 1227 1248 1263 1279 1294 1307 1322 1348 1363 1377 1391 1402 1410 1425 1446 1464 1444 1430
1456 1464 1474 1484 1495 1509 1520 1530 1539 1537 1533 1529 1532 1537 1543 1545 1551 1549 1540 1528 1521 1520 1522 1521 1518 1517 1522 1522 1518 1523 1527 1526 1524 1516 1506 1499 1492 1491 1495 1501 1502 1508 1516 1524 1533 1549 1558 1566 1577 1574 1559 1540 1518 1500 1481 1460 1444 1427 1411 1396 1383 1375 1388 1416 1439 1459 1479 1504 1527 1547 1561 1556 1535 1509 1481 1457 1438 1424 1420 1440 1464 1486 1510 1532 1551 1558 1556 1544 1531 1518 1510 1510 1506 1497 1487 1476 1465 1456 1447 1438 1428 1426 1438 1451 1463 1474 1484 1496 1511 1528 1543 1557 1570 1572 1575 1588 1602 1620 1639 1658 1677 1698 1722 1743 1762 1778 1788 1800 1813 1826 1845 1866 1886 1910 1915 1900 1880 1854 1833 1817 1808 1801 1792 1790 1799 1805 1805 1797 1774 1755 1737 1719 1701 1680 1653 1624 1598 1566 1530 1496 1468 1444 1430 1421 1411 1402 1399 1394 1388 1386 1387 1387 1382 1368 1350 1333 1313 1295 1285 1269 1259 1255 1252 1250 1253 1258 1263 1254 1246 1232 1203 1173 1147 1121 1099 1116 1134 1151 1166 1182 1194 1210 1233 1250 1267 1288 1312 1326 1341 1362 1379 1394 1410 1424 1437 1449 1465 1464 1444 1426
1465 1475 1486 1494 1501 1512 1526 1535 1546 1543 1543 1545 1548 1554 1555 1555 1560 1560 1555 1542 1532 1531 1534 1534 1529 1527 1534 1538 1532 1538 1542 1540 1538 1532 1521 1514 1509 1507 1506 1507 1508 1510 1516 1524 1535 1549 1564 1571 1576 1561 1546 1529 1508 1489 1470 1450 1435 1419 1400 1385 1374 1371 1389 1414 1438 1459 1480 1502 1525 1546 1563 1554 1534 1508 1479 1451 1425 1401 1418 1438 1458 1479 1500 1519 1530 1529 1519 1509 1499 1485 1477 1474 1473 1470 1459 1448 1440 1432 1425 1419 1417 1427 1440 1452 1464 1477 1490 1507 1514 1525 1537 1548 1554 1561 1571 1583 1600 1619 1639 1656 1673 1697 1723 1746 1764 1780 1792 1807 1821 1835 1857 1881 1903 1927 1941 1924 1896 1880 1862 1849 1839 1829 1817 1814 1822 1827 1820 1797 1774 1755 1737 1722 1706 1685 1659 1632 1604 1572 1534 1496 1465 1441 1427 1417 1407 1398 1395 1394 1391 1388 1383 1379 1374 1362 1348 1337 1319 1298 1280 1266 1252 1237 1233 1230 1231 1237 1241 1241 1225 1216 1201 1171 1146 1120 1111 1133 1150 1165 1178 1192 1205 1220 1241 1259 1279 1293 1316 1347 1366 1378 1391 1408 1431 1447 1460 1474 1482 1463 1438 1424
1475 1486 1497 1504 1510 1517 1526 1538 1547 1551 1551 1558 1561 1567 1565 1564 1565 1565 1562 1551 1542 1542 1547 1545 1541 1539 1547 1554 1550 1555 1556 1553 1550 1548 1540 1531 1526 1522 1518 1516 1516 1518 1520 1525 1534 1548 1558 1565 1557 1544 1531 1516 1497 1478 1458 1442 1429 1414 1395 1379 1369 1377 1392 1409 1432 1456 1476 1499 1520 1544 1560 1554 1533 1506 1477 1447 1417 1393 1404 1422 1440 1461 1482 1496 1498 1497 1485 1472 1462 1455 1449 1446 1447 1445 1434 1424 1417 1412 1406 1408 1422 1436 1446 1455 1465 1478 1494 1504 1511 1518 1527 1535 1544 1557 1571 1583 1597 1615 1633 1649 1667 1692 1720 1747 1773 1788 1800 1813 1830 1848 1869 1894 1915 1940 1966 1949 1923 1907 1891 1881 1870 1856 1842 1837 1842 1840 1821 1800 1779 1761 1747 1730 1713 1693 1669 1639 1611 1579 1541 1505 1474 1450 1432 1420 1409 1399 1394 1394 1392 1387 1379 1373 1366 1356 1344 1335 1319 1301 1279 1255 1239 1232 1225 1213 1212 1215 1220 1223 1213 1200 1185 1169 1146 1124 1128 1148 1164 1179 1193 1206 1220 1234 1253 1273 1291 1310 1334 1360 1386 1407 1419 1426 1451 1473 1486 1492 1474 1453 1438 1426
1486 1496 1504 1512 1519 1523 1528 1538 1551 1559 1563 1570 1574 1575 1572 1570 1572 1573 1570 1561 1554 1552 1555 1557 1553 1553 1557 1568 1572 1569 1570 1567 1563 1561 1557 1550 1540 1534 1528 1524 1525 1527 1528 1526 1533 1545 1554 1550 1541 1529 1518 1504 1487 1468 1449 1436 1423 1407 1390 1374 1367 1383 1397 1410 1429 1452 1473 1496 1518 1544 1563 1551 1529 1501 1472 1443 1412 1383 1391 1407 1423 1443 1460 1467 1466 1461 1453 1442 1431 1427 1421 1417 1419 1418 1411 1404 1398 1393 1395 1409 1427 1440 1448 1453 1458 1470 1484 1496 1502 1509 1519 1528 1541 1555 1568 1583 1596 1610 1626 1643 1661 1690 1721 1753 1780 1799 1813 1827 1845 1865 1888 1914 1936 1954 1972 1970 1949 1932 1918 1906 1895 1880 1868 1866 1865 1846 1827 1806 1782 1763 1751 1734 1718 1702 1683 1657 1627 1593 1553 1516 1485 1462 1446 1433 1421 1408 1399 1395 1392 1385 1376 1368 1357 1346 1337 1327 1315 1298 1276 1258 1245 1243 1238 1224 1209 1195 1198 1203 1202 1185 1173 1157 1140 1125 1139 1158 1175 1189 1204 1214 1226 1241 1258 1278 1299 1318 1342 1370 1399 1423 1442 1450 1463 1487 1508 1500 1473 1453 1440 1428
1496 1506 1515 1521 1526 1528 1534 1545 1553 1563 1570 1576 1579 1581 1580 1577 1579 1581 1579 1572 1565 1563 1568 1571 1567 1564 1565 1579 1589 1592 1585 1581 1578 1576 1571 1564 1554 1546 1539 1536 1536 1537 1533 1530 1535 1545 1545 1541 1530 1518 1506 1492 1475 1456 1439 1429 1415 1398 1381 1369 1371 1386 1402 1418 1434 1456 1477 1498 1523 1548 1561 1547 1523 1495 1465 1436 1405 1374 1376 1393 1409 1423 1437 1440 1436 1429 1424 1416 1406 1403 1399 1393 1394 1395 1393 1386 1381 1381 1394 1412 1427 1438 1438 1437 1448 1460 1470 1480 1486 1496 1508 1522 1538 1552 1566 1583 1600 1614 1627 1645 1667 1697 1729 1762 1790 1811 1827 1842 1860 1879 1900 1923 1944 1968 1968 1960 1952 1948 1940 1928 1918 1906 1896 1893 1879 1852 1828 1808 1787 1774 1763 1746 1728 1710 1692 1668 1639 1605 1567 1532 1503 1481 1463 1448 1434 1418 1407 1401 1397 1389 1377 1365 1350 1339 1330 1321 1308 1294 1277 1275 1268 1262 1253 1240 1223 1206 1193 1184 1186 1171 1161 1143 1138 1132 1148 1167 1184 1197 1210 1221 1235 1253 1271 1291 1311 1330 1358 1387 1414 1434 1458 1475 1488 1503 1519 1503 1480 1460 1446 1431
1504 1515 1525 1532 1535 1539 1547 1559 1564 1566 1571 1579 1585 1588 1589 1585 1584 1585 1584 1581 1577 1577 1580 1583 1578 1577 1578 1591 1601 1609 1601 1594 1591 1583 1577 1575 1564 1551 1548 1547 1540 1539 1530 1527 1535 1537 1537 1534 1523 1508 1496 1482 1465 1444 1428 1415 1402 1387 1372 1361 1373 1390 1407 1425 1443 1462 1482 1501 1526 1555 1563 1541 1514 1486 1458 1429 1396 1362 1356 1375 1392 1403 1407 1411 1407 1401 1396 1390 1381 1380 1379 1374 1373 1373 1373 1367 1366 1376 1392 1402 1412 1419 1419 1424 1432 1443 1455 1467 1477 1486 1500 1518 1538 1556 1572 1590 1606 1622 1636 1650 1670 1700 1734 1767 1794 1816 1834 1846 1864 1884 1907 1931 1959 1954 1945 1938 1933 1933 1926 1920 1916 1918 1916 1914 1887 1861 1841 1822 1804 1791 1779 1758 1736 1717 1698 1674 1646 1617 1585 1553 1527 1502 1480 1463 1446 1431 1420 1409 1401 1394 1384 1369 1352 1341 1336 1325 1312 1306 1297 1290 1284 1282 1269 1254 1236 1218 1204 1192 1176 1168 1157 1151 1143 1140 1156 1173 1189 1201 1216 1231 1249 1266 1286 1309 1330 1349 1378 1402 1420 1444 1472 1498 1514 1528 1534 1513 1490 1469 1453 1436
1514 1523 1531 1540 1546 1552 1560 1569 1571 1573 1579 1587 1594 1597 1596 1592 1590 1592 1591 1592 1594 1591 1594 1590 1589 1590 1591 1601 1612 1620 1618 1606 1593 1583 1576 1567 1558 1550 1545 1543 1536 1527 1520 1516 1522 1525 1523 1520 1512 1498 1484 1471 1456 1436 1416 1400 1387 1374 1361 1357 1374 1393 1412 1430 1449 1470 1491 1510 1535 1560 1558 1530 1503 1477 1448 1419 1387 1355 1341 1356 1374 1380 1379 1379 1379 1375 1371 1367 1358 1352 1354 1354 1354 1354 1354 1352 1355 1362 1376 1384 1393 1402 1410 1416 1424 1432 1446 1462 1476 1492 1506 1523 1541 1560 1579 1594 1609 1626 1640 1653 1674 1703 1737 1770 1794 1817 1839 1856 1874 1896 1918 1936 1937 1929 1921 1914 1908 1909 1902 1897 1898 1904 1910 1910 1898 1876 1859 1839 1821 1804 1787 1765 1744 1724 1703 1678 1649 1624 1599 1573 1549 1522 1497 1476 1460 1449 1436 1423 1412 1401 1392 1379 1364 1353 1347 1337 1329 1322 1312 1305 1302 1295 1282 1266 1247 1228 1211 1196 1177 1168 1162 1158 1141 1143 1163 1182 1199 1210 1224 1241 1259 1276 1300 1328 1352 1373 1399 1416 1431 1451 1479 1507 1535 1552 1548 1525 1501 1479 1462 1447
1521 1531 1540 1547 1553 1560 1568 1575 1578 1580 1586 1593 1599 1604 1602 1596 1595 1599 1599 1603 1604 1601 1602 1599 1600 1602 1603 1610 1622 1628 1626 1611 1591 1574 1565 1557 1547 1540 1537 1530 1524 1515 1508 1504 1511 1510 1505 1501 1494 1483 1469 1455 1440 1425 1406 1388 1374 1360 1348 1358 1378 1397 1415 1433 1454 1478 1500 1520 1544 1570 1546 1517 1492 1474 1440 1410 1380 1349 1328 1339 1355 1361 1356 1353 1353 1351 1347 1344 1338 1331 1334 1338 1352 1358 1359 1359 1361 1372 1384 1391 1397 1411 1424 1432 1436 1443 1453 1471 1488 1499 1514 1531 1547 1563 1580 1596 1611 1628 1641 1654 1676 1706 1741 1776 1804 1828 1851 1868 1886 1906 1911 1914 1914 1906 1899 1891 1885 1884 1878 1877 1881 1886 1889 1893 1894 1893 1876 1855 1834 1815 1796 1774 1751 1730 1708 1682 1653 1630 1609 1589 1565 1539 1515 1492 1478 1469 1461 1443 1427 1417 1405 1389 1376 1365 1356 1352 1347 1340 1329 1321 1315 1304 1292 1276 1258 1237 1215 1198 1184 1172 1168 1155 1138 1149 1169 1191 1209 1222 1235 1250 1268 1288 1314 1345 1371 1392 1416 1430 1445 1465 1496 1524 1552 1578 1561 1536 1512 1490 1472 1464
1527 1538 1548 1555 1561 1565 1572 1580 1584 1586 1591 1597 1602 1610 1610 1605 1602 1604 1605 1607 1606 1599 1606 1601 1600 1605 1608 1612 1626 1628 1624 1607 1584 1567 1558 1553 1540 1530 1523 1517 1510 1499 1489 1486 1492 1494 1489 1483 1474 1462 1449 1434 1420 1408 1393 1377 1362 1347 1342 1362 1383 1400 1415 1435 1458 1481 1504 1526 1550 1557 1532 1506 1483 1460 1431 1401 1373 1343 1318 1326 1340 1341 1340 1335 1334 1334 1328 1324 1322 1320 1336 1354 1366 1370 1375 1377 1381 1389 1398 1407 1414 1424 1434 1446 1460 1465 1472 1488 1507 1515 1524 1537 1555 1569 1586 1603 1616 1635 1652 1661 1683 1713 1747 1780 1810 1835 1855 1874 1896 1898 1894 1891 1890 1885 1879 1871 1866 1865 1859 1859 1861 1865 1868 1870 1875 1882 1882 1865 1846 1827 1808 1785 1761 1739 1717 1693 1665 1641 1620 1601 1578 1556 1534 1517 1502 1490 1477 1463 1449 1434 1419 1403 1389 1378 1374 1372 1366 1358 1350 1340 1326 1312 1299 1283 1265 1244 1223 1210 1192 1180 1167 1149 1140 1157 1175 1193 1211 1225 1239 1257 1276 1300 1326 1355 1386 1407 1429 1442 1460 1484 1513 1541 1571 1594 1571 1545 1520 1498 1487 1478
1534 1546 1557 1563 1569 1573 1576 1580 1584 1588 1594 1601 1606 1614 1617 1615 1612 1613 1607 1603 1598 1590 1591 1585 1584 1587 1587 1590 1597 1601 1608 1602 1583 1567 1556 1546 1534 1523 1510 1502 1495 1483 1469 1465 1470 1476 1473 1466 1454 1439 1425 1410 1397 1386 1377 1364 1348 1336 1348 1367 1384 1399 1415 1438 1462 1485 1509 1535 1562 1548 1521 1492 1468 1446 1422 1392 1365 1338 1316 1315 1327 1326 1327 1322 1320 1321 1315 1320 1326 1338 1352 1368 1383 1391 1394 1396 1405 1413 1419 1427 1436 1441 1449 1461 1471 1483 1495 1506 1524 1535 1543 1551 1561 1574 1594 1611 1626 1643 1659 1675 1699 1724 1753 1783 1812 1836 1855 1877 1880 1879 1876 1873 1870 1866 1860 1854 1848 1843 1842 1841 1839 1839 1845 1850 1853 1859 1868 1868 1858 1839 1818 1796 1774 1751 1729 1705 1677 1652 1632 1616 1595 1573 1560 1546 1530 1512 1499 1486 1472 1458 1439 1421 1405 1398 1395 1393 1387 1379 1368 1351 1334 1319 1306 1289 1270 1253 1237 1217 1198 1183 1164 1145 1147 1165 1181 1196 1210 1226 1246 1266 1286 1307 1332 1361 1391 1415 1430 1450 1475 1499 1526 1556 1587 1599 1575 1552 1526 1511 1503 1489
1541 1554 1563 1571 1578 1582 1583 1583 1584 1589 1598 1608 1616 1624 1625 1624 1620 1614 1602 1593 1586 1575 1571 1564 1561 1562 1560 1561 1565 1575 1587 1592 1585 1569 1555 1539 1524 1507 1500 1487 1477 1468 1455 1447 1446 1450 1447 1447 1436 1419 1401 1387 1374 1367 1360 1350 1336 1336 1352 1370 1385 1400 1420 1443 1466 1490 1516 1546 1555 1533 1506 1478 1453 1430 1413 1385 1359 1335 1315 1308 1316 1314 1310 1307 1309 1315 1326 1337 1346 1358 1376 1393 1403 1410 1417 1424 1431 1437 1442 1450 1458 1465 1470 1480 1492 1504 1519 1532 1544 1556 1565 1570 1575 1585 1604 1620 1630 1647 1664 1684 1712 1741 1764 1787 1813 1836 1855 1858 1858 1858 1859 1858 1853 1848 1845 1840 1833 1826 1824 1821 1814 1813 1819 1826 1832 1837 1848 1859 1859 1850 1829 1808 1786 1762 1739 1714 1687 1667 1647 1634 1618 1594 1584 1572 1556 1538 1524 1510 1496 1480 1462 1448 1433 1422 1416 1415 1409 1399 1377 1358 1340 1323 1310 1295 1281 1265 1242 1217 1194 1176 1158 1141 1157 1172 1187 1200 1212 1230 1254 1273 1291 1308 1335 1364 1390 1412 1433 1458 1483 1511 1537 1565 1595 1602 1577 1554 1533 1528 1516 1504
1547 1559 1567 1575 1585 1591 1592 1589 1589 1595 1604 1614 1625 1633 1634 1630 1619 1606 1592 1579 1572 1561 1553 1549 1541 1542 1539 1539 1541 1552 1564 1577 1581 1575 1556 1535 1518 1501 1484 1471 1458 1450 1439 1428 1423 1424 1425 1425 1418 1401 1382 1366 1352 1346 1342 1337 1330 1343 1357 1372 1388 1407 1428 1450 1473 1498 1528 1558 1541 1516 1488 1461 1436 1412 1391 1374 1355 1332 1314 1302 1309 1302 1304 1308 1317 1331 1342 1353 1366 1381 1400 1418 1428 1435 1442 1449 1455 1460 1467 1475 1479 1486 1494 1502 1511 1526 1545 1560 1573 1580 1588 1589 1591 1599 1611 1633 1647 1659 1677 1694 1720 1749 1778 1803 1821 1840 1844 1840 1838 1839 1843 1844 1840 1836 1832 1826 1821 1815 1809 1804 1796 1791 1797 1803 1808 1814 1827 1842 1849 1846 1840 1819 1795 1773 1750 1726 1703 1687 1669 1654 1637 1618 1606 1592 1577 1561 1545 1531 1518 1506 1492 1478 1463 1451 1445 1440 1431 1410 1386 1366 1347 1330 1318 1307 1291 1271 1239 1211 1185 1165 1148 1149 1166 1181 1194 1208 1222 1241 1263 1278 1292 1311 1337 1364 1391 1412 1438 1461 1490 1518 1548 1573 1602 1604 1581 1559 1550 1543 1530 1522
1549 1562 1571 1580 1591 1599 1602 1601 1600 1605 1614 1624 1633 1640 1641 1626 1611 1595 1579 1563 1555 1545 1538 1536 1529 1527 1526 1525 1525 1532 1542 1556 1564 1567 1559 1540 1515 1496 1476 1456 1438 1430 1419 1408 1400 1401 1402 1401 1394 1380 1364 1348 1334 1327 1325 1321 1334 1349 1364 1377 1394 1417 1439 1460 1483 1509 1540 1543 1520 1495 1469 1443 1418 1393 1372 1361 1348 1327 1311 1299 1300 1294 1307 1319 1333 1347 1358 1370 1388 1403 1418 1437 1450 1458 1466 1473 1477 1483 1488 1494 1498 1506 1515 1524 1534 1547 1564 1582 1594 1602 1611 1613 1612 1616 1627 1643 1659 1668 1688 1707 1729 1755 1785 1811 1834 1839 1831 1826 1826 1826 1827 1830 1830 1826 1821 1817 1813 1807 1798 1791 1785 1774 1778 1784 1788 1796 1811 1822 1828 1834 1837 1831 1811 1791 1768 1747 1727 1708 1688 1675 1661 1642 1628 1612 1594 1579 1562 1551 1544 1535 1522 1507 1492 1483 1476 1466 1448 1425 1401 1379 1360 1342 1328 1310 1285 1259 1231 1204 1181 1158 1145 1155 1172 1186 1199 1215 1231 1249 1266 1282 1300 1320 1343 1370 1395 1420 1443 1461 1495 1522 1557 1580 1608 1610 1589 1569 1563 1557 1546 1538
1553 1564 1576 1588 1598 1605 1610 1613 1615 1619 1626 1634 1641 1643 1630 1614 1600 1584 1564 1548 1540 1527 1521 1523 1520 1516 1514 1509 1508 1511 1522 1537 1541 1552 1555 1536 1515 1493 1472 1450 1432 1411 1399 1386 1376 1375 1378 1377 1371 1359 1345 1330 1319 1313 1309 1317 1335 1353 1372 1388 1406 1429 1449 1469 1499 1523 1551 1524 1500 1476 1451 1427 1402 1376 1353 1340 1327 1317 1299 1289 1298 1307 1316 1328 1346 1364 1376 1390 1404 1420 1435 1453 1467 1475 1486 1495 1502 1508 1511 1515 1521 1526 1535 1547 1557 1569 1582 1593 1612 1621 1627 1632 1636 1640 1644 1650 1658 1676 1699 1721 1743 1767 1790 1816 1837 1829 1820 1816 1813 1814 1819 1824 1824 1819 1813 1808 1804 1798 1789 1779 1769 1759 1757 1767 1774 1781 1793 1800 1805 1814 1824 1836 1824 1806 1786 1766 1748 1726 1710 1695 1676 1658 1644 1628 1611 1600 1590 1578 1569 1562 1552 1538 1524 1515 1501 1483 1463 1439 1414 1390 1367 1343 1322 1297 1269 1248 1225 1201 1180 1158 1159 1158 1172 1189 1204 1223 1238 1255 1270 1289 1309 1329 1353 1379 1406 1431 1446 1466 1502 1529 1558 1588 1618 1624 1603 1579 1573 1568 1558 1554
1558 1570 1583 1596 1604 1612 1619 1624 1628 1634 1639 1644 1643 1631 1616 1601 1586 1568 1549 1536 1525 1513 1510 1509 1508 1503 1500 1493 1488 1492 1500 1510 1515 1527 1537 1527 1506 1487 1467 1446 1428 1406 1385 1370 1358 1355 1357 1355 1350 1339 1327 1313 1305 1300 1299 1318 1338 1357 1379 1400 1419 1440 1458 1480 1509 1534 1535 1512 1488 1462 1435 1411 1384 1358 1334 1318 1308 1301 1288 1285 1305 1320 1335 1348 1365 1381 1396 1410 1425 1440 1451 1468 1482 1493 1504 1518 1533 1537 1539 1537 1542 1548 1555 1569 1582 1592 1599 1614 1621 1636 1647 1651 1657 1658 1662 1664 1672 1683 1707 1735 1754 1778 1801 1818 1828 1821 1814 1807 1804 1804 1808 1815 1820 1819 1809 1799 1793 1789 1782 1772 1757 1749 1744 1752 1760 1764 1768 1772 1782 1793 1803 1812 1821 1819 1804 1790 1772 1755 1736 1718 1697 1679 1667 1653 1637 1631 1621 1605 1591 1577 1569 1552 1538 1520 1502 1481 1459 1435 1411 1389 1365 1338 1314 1289 1261 1240 1221 1199 1179 1169 1169 1168 1177 1194 1211 1231 1248 1259 1278 1299 1318 1339 1363 1390 1417 1435 1451 1476 1509 1535 1559 1593 1625 1639 1611 1590 1583 1578 1572 1570
1564 1578 1591 1602 1612 1621 1629 1635 1639 1645 1651 1651 1639 1621 1605 1587 1570 1552 1536 1524 1514 1505 1501 1496 1493 1488 1484 1477 1471 1473 1477 1485 1493 1503 1515 1522 1504 1483 1465 1448 1431 1409 1385 1360 1338 1331 1335 1335 1331 1321 1309 1298 1291 1285 1301 1321 1342 1361 1384 1406 1428 1449 1469 1494 1515 1536 1520 1496 1473 1449 1423 1393 1366 1341 1315 1298 1289 1285 1277 1289 1309 1330 1350 1364 1378 1394 1407 1422 1440 1457 1469 1484 1500 1513 1523 1536 1551 1565 1564 1561 1561 1569 1576 1587 1599 1607 1627 1638 1644 1650 1663 1672 1676 1677 1680 1683 1688 1697 1716 1745 1765 1782 1801 1817 1822 1816 1808 1801 1797 1798 1801 1805 1809 1808 1804 1796 1788 1783 1775 1764 1751 1738 1735 1735 1744 1747 1748 1751 1758 1765 1778 1787 1795 1801 1802 1801 1788 1773 1751 1730 1711 1693 1675 1660 1647 1634 1618 1602 1586 1575 1566 1549 1530 1509 1490 1470 1449 1423 1401 1380 1358 1332 1307 1280 1253 1231 1212 1191 1174 1182 1182 1176 1181 1198 1218 1236 1248 1262 1285 1307 1328 1348 1371 1399 1421 1437 1458 1483 1513 1536 1564 1598 1629 1643 1619 1605 1597 1594 1589 1587
1572 1584 1597 1610 1622 1631 1640 1645 1651 1657 1657 1647 1630 1612 1595 1578 1560 1538 1523 1512 1501 1494 1488 1480 1476 1470 1465 1459 1451 1452 1456 1464 1473 1480 1497 1517 1518 1493 1472 1454 1437 1414 1388 1358 1330 1309 1306 1309 1309 1304 1293 1283 1277 1289 1306 1325 1346 1368 1390 1413 1438 1461 1485 1512 1526 1525 1504 1479 1458 1435 1409 1380 1356 1328 1300 1278 1269 1277 1285 1292 1312 1331 1347 1363 1380 1397 1414 1429 1451 1466 1484 1506 1525 1535 1545 1557 1573 1586 1589 1591 1589 1592 1600 1605 1617 1626 1636 1656 1663 1668 1675 1685 1696 1697 1699 1702 1707 1715 1727 1748 1762 1773 1788 1804 1814 1812 1804 1798 1796 1797 1797 1798 1798 1796 1793 1791 1790 1781 1768 1756 1744 1728 1720 1715 1722 1728 1731 1737 1738 1745 1755 1761 1769 1773 1772 1774 1775 1767 1749 1727 1710 1691 1673 1659 1645 1630 1614 1596 1581 1568 1556 1540 1521 1499 1478 1455 1432 1410 1388 1365 1343 1319 1292 1267 1242 1222 1204 1184 1184 1197 1196 1189 1192 1203 1220 1235 1251 1269 1290 1312 1331 1355 1373 1399 1418 1440 1461 1487 1514 1541 1570 1604 1635 1652 1632 1622 1613 1609 1606 1604
1579 1594 1607 1621 1633 1643 1652 1660 1664 1661 1647 1632 1616 1601 1584 1568 1552 1532 1511 1495 1485 1478 1469 1462 1456 1452 1445 1436 1428 1429 1434 1440 1447 1452 1475 1500 1520 1511 1485 1461 1440 1417 1393 1368 1340 1316 1297 1281 1282 1282 1277 1271 1283 1299 1317 1335 1353 1375 1399 1423 1447 1471 1493 1513 1516 1509 1489 1465 1444 1422 1396 1371 1345 1314 1284 1258 1268 1291 1306 1312 1326 1338 1350 1366 1382 1401 1421 1437 1453 1472 1491 1511 1531 1551 1565 1579 1595 1603 1607 1613 1614 1612 1619 1624 1635 1643 1651 1671 1679 1684 1690 1695 1705 1701 1705 1704 1709 1709 1720 1736 1749 1759 1773 1790 1800 1802 1799 1796 1796 1795 1793 1792 1789 1785 1782 1780 1779 1777 1762 1749 1736 1720 1706 1696 1696 1705 1713 1720 1722 1728 1735 1743 1750 1745 1741 1740 1739 1737 1731 1720 1707 1690 1674 1659 1644 1629 1615 1598 1581 1564 1548 1532 1511 1486 1465 1442 1416 1393 1370 1347 1323 1300 1276 1253 1230 1212 1196 1184 1197 1209 1208 1205 1201 1203 1220 1239 1256 1276 1298 1313 1331 1352 1372 1394 1418 1441 1464 1491 1518 1546 1575 1606 1632 1647 1644 1637 1630 1626 1621 1621
1589 1605 1620 1635 1648 1658 1661 1653 1646 1639 1627 1615 1601 1586 1567 1551 1536 1515 1497 1481 1467 1459 1449 1443 1436 1430 1423 1415 1408 1406 1409 1414 1419 1433 1456 1483 1510 1523 1506 1480 1453 1429 1407 1383 1358 1333 1310 1290 1269 1258 1259 1279 1297 1313 1329 1347 1365 1386 1409 1433 1455 1475 1486 1492 1489 1484 1471 1452 1429 1404 1380 1355 1328 1298 1266 1260 1283 1310 1328 1338 1348 1357 1369 1381 1395 1411 1429 1446 1463 1482 1500 1518 1537 1557 1576 1593 1611 1624 1625 1632 1634 1630 1637 1643 1650 1659 1664 1675 1690 1698 1695 1703 1691 1685 1679 1683 1686 1686 1703 1722 1735 1746 1760 1771 1785 1791 1791 1791 1791 1791 1788 1785 1781 1776 1773 1769 1765 1766 1764 1744 1727 1711 1693 1678 1674 1682 1692 1701 1705 1712 1718 1722 1724 1718 1710 1702 1698 1700 1707 1718 1703 1685 1671 1656 1639 1625 1611 1597 1581 1560 1541 1521 1500 1476 1455 1432 1404 1376 1352 1328 1303 1281 1262 1240 1217 1199 1186 1196 1208 1221 1224 1218 1217 1218 1229 1246 1259 1280 1298 1312 1331 1352 1372 1395 1418 1442 1468 1496 1522 1546 1575 1602 1625 1648 1658 1654 1649 1643 1638 1639
1598 1615 1632 1641 1645 1649 1639 1631 1621 1613 1610 1602 1586 1570 1554 1539 1526 1506 1482 1468 1454 1438 1430 1427 1419 1411 1404 1395 1384 1380 1383 1388 1396 1416 1440 1467 1494 1510 1503 1479 1458 1435 1410 1385 1360 1336 1311 1289 1269 1253 1259 1287 1308 1323 1338 1356 1378 1399 1420 1442 1462 1467 1464 1463 1461 1461 1454 1436 1408 1382 1358 1334 1308 1280 1253 1270 1298 1327 1347 1359 1372 1382 1390 1400 1413 1428 1443 1461 1480 1500 1516 1533 1552 1571 1591 1610 1623 1632 1643 1648 1652 1647 1652 1656 1661 1668 1671 1678 1686 1691 1689 1683 1675 1667 1661 1660 1665 1668 1685 1708 1722 1733 1745 1754 1769 1778 1779 1780 1782 1782 1780 1775 1770 1768 1765 1759 1756 1753 1752 1744 1722 1701 1681 1662 1652 1660 1675 1683 1688 1697 1700 1702 1701 1693 1681 1669 1664 1670 1681 1691 1694 1679 1665 1650 1633 1616 1599 1586 1571 1549 1530 1510 1488 1465 1444 1417 1391 1363 1335 1311 1288 1267 1248 1227 1206 1190 1199 1211 1222 1237 1239 1232 1235 1234 1238 1247 1262 1281 1295 1312 1333 1354 1371 1396 1420 1443 1468 1495 1520 1542 1569 1595 1620 1647 1666 1670 1667 1663 1659 1660
1605 1614 1623 1616 1615 1617 1609 1603 1597 1597 1596 1586 1572 1556 1540 1528 1516 1496 1472 1453 1435 1420 1415 1413 1405 1395 1386 1374 1362 1355 1356 1359 1377 1398 1422 1450 1473 1481 1472 1461 1454 1440 1415 1387 1362 1338 1312 1289 1268 1249 1248 1273 1299 1318 1335 1357 1379 1398 1419 1439 1450 1446 1439 1438 1436 1437 1432 1413 1388 1361 1336 1311 1289 1267 1267 1287 1317 1342 1362 1377 1390 1399 1410 1423 1433 1446 1459 1475 1494 1514 1529 1545 1565 1584 1603 1618 1632 1630 1637 1645 1654 1658 1660 1667 1668 1669 1670 1674 1680 1682 1679 1671 1661 1653 1643 1641 1644 1649 1663 1684 1699 1710 1722 1732 1745 1761 1764 1765 1766 1768 1767 1764 1761 1761 1756 1748 1743 1738 1736 1737 1723 1698 1670 1650 1634 1637 1653 1662 1667 1674 1679 1679 1674 1666 1655 1642 1640 1649 1657 1669 1677 1671 1657 1642 1624 1605 1587 1572 1555 1534 1514 1493 1473 1452 1427 1399 1374 1349 1322 1297 1273 1253 1235 1218 1201 1205 1218 1228 1237 1251 1252 1245 1249 1248 1250 1260 1271 1282 1295 1314 1337 1358 1376 1398 1422 1446 1468 1491 1515 1540 1564 1589 1616 1645 1668 1683 1685 1684 1683 1680
1594 1592 1594 1586 1584 1586 1582 1579 1582 1586 1580 1564 1548 1534 1523 1516 1504 1483 1460 1442 1425 1410 1402 1397 1386 1373 1363 1349 1336 1333 1332 1341 1360 1380 1404 1431 1450 1447 1437 1427 1421 1414 1407 1390 1365 1341 1316 1292 1268 1246 1234 1254 1280 1302 1323 1346 1364 1384 1405 1421 1419 1417 1414 1412 1412 1411 1408 1389 1362 1338 1312 1287 1267 1258 1281 1305 1333 1356 1376 1393 1407 1418 1431 1441 1453 1465 1477 1490 1504 1520 1535 1550 1570 1590 1608 1614 1613 1617 1625 1634 1644 1653 1659 1667 1667 1667 1667 1671 1675 1675 1668 1660 1650 1640 1629 1624 1626 1629 1639 1656 1672 1684 1696 1709 1724 1740 1749 1750 1749 1750 1751 1750 1748 1746 1741 1731 1724 1716 1714 1720 1714 1695 1662 1639 1625 1617 1626 1635 1641 1648 1656 1654 1650 1642 1629 1618 1621 1629 1637 1652 1665 1667 1654 1638 1617 1595 1577 1559 1540 1518 1496 1473 1454 1433 1405 1376 1353 1331 1307 1282 1259 1240 1226 1215 1220 1225 1234 1245 1253 1261 1261 1262 1269 1268 1267 1274 1284 1294 1305 1320 1340 1361 1378 1398 1421 1447 1468 1489 1513 1536 1560 1583 1610 1638 1662 1685 1703 1705 1706 1700
1573 1567 1564 1555 1554 1553 1554 1561 1570 1573 1562 1546 1526 1510 1502 1496 1492 1478 1460 1441 1421 1406 1394 1380 1366 1350 1341 1329 1314 1309 1312 1326 1344 1364 1386 1409 1423 1412 1401 1393 1386 1380 1375 1374 1363 1342 1320 1295 1268 1241 1222 1233 1260 1284 1304 1326 1342 1360 1383 1385 1384 1384 1383 1385 1387 1385 1376 1357 1334 1312 1290 1267 1248 1270 1298 1324 1352 1376 1397 1412 1428 1438 1448 1458 1468 1475 1484 1493 1505 1518 1538 1551 1571 1593 1608 1609 1599 1603 1613 1624 1634 1645 1653 1662 1662 1661 1664 1670 1671 1670 1658 1649 1638 1628 1617 1610 1611 1617 1621 1633 1647 1660 1673 1689 1705 1724 1735 1735 1734 1737 1739 1738 1734 1730 1725 1715 1706 1696 1691 1699 1697 1680 1660 1630 1612 1600 1604 1610 1617 1624 1632 1631 1627 1618 1608 1603 1605 1613 1625 1642 1658 1663 1650 1631 1611 1591 1571 1550 1530 1508 1483 1458 1437 1411 1383 1358 1336 1316 1291 1266 1244 1230 1228 1239 1245 1248 1256 1264 1270 1272 1273 1280 1288 1289 1283 1292 1301 1312 1321 1332 1348 1365 1381 1398 1417 1441 1463 1484 1508 1532 1554 1580 1603 1627 1651 1681 1706 1714 1719 1714
1545 1537 1531 1527 1523 1523 1530 1546 1555 1554 1543 1528 1508 1493 1483 1475 1469 1463 1451 1437 1419 1404 1390 1374 1355 1333 1318 1304 1290 1287 1296 1308 1327 1346 1366 1385 1391 1383 1370 1361 1354 1348 1340 1330 1324 1319 1318 1294 1266 1240 1216 1215 1239 1262 1282 1305 1324 1341 1354 1350 1349 1350 1351 1356 1360 1355 1343 1330 1314 1291 1268 1247 1253 1284 1315 1343 1367 1392 1410 1422 1436 1442 1448 1455 1464 1472 1480 1489 1503 1519 1534 1551 1574 1598 1606 1600 1592 1594 1606 1615 1625 1635 1643 1653 1656 1654 1658 1667 1666 1666 1653 1642 1628 1616 1606 1596 1597 1602 1603 1611 1624 1637 1653 1671 1692 1714 1723 1724 1723 1725 1726 1725 1723 1718 1711 1703 1693 1679 1668 1674 1676 1668 1647 1629 1601 1585 1585 1590 1595 1601 1608 1607 1602 1596 1594 1590 1592 1602 1613 1628 1646 1654 1641 1618 1596 1578 1556 1533 1511 1490 1469 1447 1425 1399 1366 1341 1321 1301 1278 1254 1235 1236 1248 1259 1268 1273 1278 1283 1289 1293 1293 1299 1306 1305 1303 1314 1320 1327 1339 1349 1360 1372 1388 1404 1419 1440 1459 1479 1504 1529 1554 1576 1603 1622 1645 1673 1699 1714 1714 1717
1515 1511 1504 1498 1495 1496 1513 1529 1536 1537 1527 1510 1492 1478 1471 1462 1453 1444 1436 1426 1409 1392 1381 1367 1349 1328 1307 1286 1269 1269 1280 1293 1310 1328 1347 1363 1367 1358 1345 1332 1323 1316 1308 1298 1291 1287 1282 1280 1261 1237 1214 1201 1219 1243 1264 1286 1301 1309 1314 1310 1310 1311 1315 1323 1328 1320 1312 1305 1291 1270 1247 1243 1267 1298 1327 1351 1377 1399 1412 1423 1433 1436 1441 1449 1458 1467 1475 1484 1504 1521 1537 1558 1583 1601 1601 1591 1584 1588 1598 1607 1617 1626 1635 1646 1652 1649 1651 1659 1658 1659 1646 1632 1619 1605 1593 1582 1580 1585 1584 1595 1610 1622 1637 1655 1680 1705 1721 1719 1715 1714 1713 1712 1709 1704 1697 1692 1681 1664 1648 1651 1656 1649 1642 1622 1598 1578 1568 1574 1576 1581 1584 1583 1580 1580 1578 1575 1580 1594 1606 1619 1637 1647 1631 1609 1585 1564 1542 1518 1493 1470 1449 1429 1409 1386 1356 1331 1307 1288 1268 1248 1247 1257 1266 1276 1286 1293 1299 1302 1308 1311 1312 1317 1323 1323 1321 1331 1337 1343 1356 1364 1374 1383 1396 1411 1426 1447 1466 1482 1500 1530 1554 1574 1599 1623 1643 1669 1693 1708 1703 1705
1485 1482 1478 1472 1470 1481 1497 1513 1521 1525 1517 1501 1481 1466 1460 1454 1442 1428 1419 1412 1405 1390 1377 1363 1342 1322 1301 1278 1259 1255 1266 1281 1296 1311 1328 1342 1342 1331 1319 1305 1294 1285 1277 1269 1259 1256 1249 1250 1240 1234 1210 1188 1197 1223 1247 1260 1265 1266 1267 1263 1266 1271 1281 1290 1288 1282 1278 1277 1266 1245 1234 1258 1287 1314 1338 1358 1381 1398 1409 1414 1420 1425 1432 1441 1450 1459 1471 1483 1503 1524 1546 1570 1595 1600 1588 1577 1574 1581 1588 1597 1609 1619 1627 1639 1647 1644 1644 1650 1650 1651 1634 1618 1606 1594 1578 1565 1565 1570 1574 1585 1601 1614 1628 1646 1669 1693 1712 1719 1718 1713 1707 1701 1695 1689 1682 1676 1667 1653 1634 1637 1638 1632 1629 1617 1594 1571 1556 1558 1564 1566 1562 1560 1564 1566 1563 1562 1575 1593 1601 1611 1627 1638 1621 1599 1575 1551 1528 1505 1479 1453 1431 1412 1393 1373 1350 1325 1300 1279 1262 1266 1270 1279 1288 1297 1306 1314 1318 1319 1327 1330 1329 1333 1339 1340 1337 1347 1352 1356 1369 1380 1388 1397 1406 1418 1432 1449 1467 1483 1498 1522 1550 1573 1595 1620 1643 1667 1687 1702 1689 1687
1459 1456 1451 1449 1453 1466 1478 1493 1504 1510 1504 1493 1477 1460 1452 1441 1430 1418 1405 1396 1388 1381 1365 1350 1330 1309 1288 1267 1247 1241 1254 1268 1281 1297 1311 1318 1319 1310 1300 1284 1270 1257 1247 1239 1229 1226 1217 1215 1208 1202 1205 1176 1175 1196 1213 1220 1222 1222 1223 1218 1220 1230 1243 1249 1249 1243 1244 1250 1243 1229 1249 1273 1297 1318 1335 1351 1372 1388 1396 1399 1405 1415 1425 1433 1442 1455 1470 1485 1510 1536 1559 1581 1594 1590 1575 1564 1564 1571 1576 1584 1598 1609 1620 1633 1640 1637 1634 1640 1640 1641 1625 1605 1590 1578 1563 1550 1551 1557 1562 1574 1589 1604 1620 1641 1662 1681 1701 1717 1722 1718 1709 1700 1691 1681 1671 1660 1652 1641 1625 1621 1619 1613 1611 1603 1588 1565 1546 1543 1549 1550 1545 1547 1551 1551 1552 1556 1571 1583 1590 1599 1615 1626 1609 1587 1563 1539 1516 1490 1464 1440 1417 1397 1378 1358 1337 1315 1293 1283 1287 1292 1298 1305 1313 1322 1331 1335 1338 1342 1350 1353 1351 1352 1356 1354 1353 1362 1365 1372 1381 1391 1400 1409 1417 1425 1437 1451 1467 1482 1497 1515 1543 1567 1589 1613 1640 1663 1683 1694 1679 1672
1437 1432 1429 1427 1437 1448 1458 1471 1485 1493 1489 1481 1470 1451 1440 1430 1418 1409 1393 1380 1368 1358 1346 1332 1317 1298 1275 1256 1238 1231 1243 1256 1270 1281 1287 1292 1298 1293 1282 1272 1251 1233 1222 1211 1202 1198 1189 1183 1178 1169 1173 1165 1156 1162 1171 1177 1180 1185 1184 1189 1189 1201 1208 1212 1213 1212 1220 1223 1230 1234 1252 1270 1288 1305 1323 1341 1358 1370 1377 1384 1392 1403 1415 1425 1439 1454 1474 1496 1523 1548 1570 1588 1590 1578 1565 1555 1556 1562 1566 1574 1587 1599 1612 1625 1632 1627 1623 1629 1628 1624 1611 1592 1576 1564 1550 1539 1541 1545 1550 1562 1576 1592 1613 1637 1657 1674 1690 1703 1715 1719 1714 1703 1690 1679 1670 1661 1646 1626 1611 1605 1601 1596 1593 1588 1579 1561 1538 1532 1536 1535 1533 1538 1542 1545 1548 1553 1563 1574 1584 1595 1612 1621 1607 1587 1564 1539 1513 1485 1459 1432 1407 1386 1366 1346 1326 1306 1304 1307 1313 1318 1324 1330 1337 1345 1352 1355 1361 1367 1375 1376 1373 1373 1373 1370 1371 1377 1382 1388 1395 1406 1414 1421 1426 1431 1442 1456 1470 1485 1499 1516 1537 1561 1585 1606 1632 1657 1679 1689 1673 1660
1413 1409 1408 1410 1421 1433 1443 1455 1468 1478 1478 1471 1464 1445 1430 1421 1410 1399 1382 1365 1351 1339 1328 1317 1306 1288 1266 1249 1233 1224 1232 1245 1258 1265 1263 1265 1271 1274 1265 1247 1233 1217 1199 1185 1176 1171 1165 1157 1154 1146 1150 1149 1163 1178 1193 1207 1212 1214 1220 1221 1211 1209 1219 1225 1232 1233 1234 1251 1256 1257 1256 1260 1278 1293 1314 1330 1340 1350 1360 1371 1380 1393 1409 1424 1441 1461 1484 1508 1533 1558 1578 1582 1576 1564 1554 1546 1549 1554 1561 1569 1578 1589 1603 1614 1620 1616 1612 1616 1612 1604 1596 1579 1564 1550 1536 1525 1528 1533 1539 1551 1565 1579 1605 1630 1650 1666 1681 1693 1705 1716 1720 1711 1694 1681 1673 1664 1648 1630 1609 1590 1582 1577 1573 1570 1567 1553 1534 1526 1528 1522 1527 1535 1539 1542 1546 1549 1561 1574 1587 1596 1611 1620 1610 1591 1568 1542 1513 1488 1462 1429 1402 1381 1362 1343 1325 1322 1326 1329 1336 1342 1349 1355 1361 1368 1373 1380 1386 1392 1395 1395 1392 1391 1389 1389 1391 1398 1403 1409 1413 1423 1432 1433 1434 1441 1453 1465 1478 1493 1508 1522 1540 1562 1591 1608 1634 1652 1677 1685 1670 1653
1389 1387 1386 1394 1405 1416 1427 1439 1452 1465 1473 1472 1460 1442 1422 1411 1401 1390 1374 1353 1338 1327 1314 1302 1296 1278 1259 1243 1227 1214 1220 1232 1242 1245 1242 1243 1247 1253 1251 1237 1216 1196 1180 1167 1151 1145 1144 1136 1144 1156 1173 1183 1188 1204 1228 1248 1253 1253 1260 1255 1247 1245 1254 1260 1267 1269 1266 1276 1284 1285 1282 1282 1285 1286 1300 1313 1324 1335 1347 1362 1375 1391 1410 1428 1447 1469 1493 1519 1544 1569 1577 1571 1560 1549 1542 1539 1542 1547 1553 1562 1570 1580 1592 1598 1603 1602 1598 1600 1592 1582 1577 1565 1551 1538 1525 1514 1520 1525 1530 1540 1553 1575 1600 1621 1641 1659 1677 1692 1706 1716 1722 1714 1697 1684 1678 1667 1649 1631 1612 1592 1573 1558 1553 1554 1553 1541 1528 1517 1517 1522 1527 1534 1538 1540 1546 1551 1562 1574 1581 1591 1604 1616 1609 1588 1566 1542 1515 1491 1464 1436 1406 1385 1368 1356 1348 1340 1345 1351 1359 1364 1372 1381 1386 1392 1396 1403 1410 1415 1415 1413 1411 1410 1406 1407 1413 1421 1427 1432 1437 1442 1447 1446 1446 1454 1467 1476 1490 1504 1517 1532 1553 1576 1605 1621 1642 1659 1673 1674 1660 1645
1363 1362 1365 1377 1387 1396 1408 1422 1436 1449 1460 1465 1458 1437 1417 1400 1390 1380 1367 1345 1330 1317 1304 1289 1277 1265 1252 1239 1224 1210 1210 1218 1224 1225 1224 1224 1228 1233 1235 1226 1205 1184 1162 1145 1131 1125 1139 1147 1166 1177 1191 1210 1223 1238 1251 1263 1279 1289 1296 1294 1286 1280 1286 1295 1302 1301 1294 1303 1312 1311 1307 1304 1306 1308 1312 1315 1321 1330 1340 1355 1374 1393 1411 1430 1452 1476 1502 1528 1554 1572 1569 1556 1544 1534 1527 1527 1533 1539 1543 1551 1561 1569 1577 1582 1586 1584 1581 1582 1573 1563 1559 1552 1538 1524 1512 1504 1509 1515 1519 1529 1546 1572 1595 1615 1634 1655 1677 1700 1715 1723 1726 1721 1703 1690 1679 1667 1650 1632 1613 1594 1576 1558 1540 1541 1539 1528 1518 1510 1514 1520 1525 1529 1533 1538 1540 1544 1555 1568 1580 1592 1603 1612 1603 1587 1568 1545 1523 1495 1467 1440 1416 1394 1384 1383 1373 1360 1362 1372 1383 1389 1397 1405 1409 1416 1425 1431 1435 1438 1435 1434 1433 1433 1429 1429 1438 1448 1455 1459 1464 1467 1462 1459 1464 1472 1481 1490 1503 1515 1526 1543 1567 1590 1611 1629 1648 1667 1670 1661 1651 1639
1335 1336 1346 1358 1366 1374 1389 1404 1417 1432 1446 1455 1459 1440 1417 1397 1381 1372 1361 1341 1322 1308 1298 1280 1264 1254 1246 1235 1220 1205 1199 1203 1204 1204 1205 1207 1208 1210 1213 1207 1193 1176 1154 1134 1116 1137 1156 1170 1186 1201 1212 1225 1243 1263 1277 1289 1302 1314 1325 1328 1321 1313 1315 1324 1332 1329 1325 1333 1339 1336 1330 1327 1330 1334 1335 1337 1344 1356 1362 1373 1388 1404 1416 1432 1457 1484 1511 1537 1561 1565 1555 1542 1531 1522 1514 1513 1520 1526 1530 1537 1547 1557 1564 1570 1572 1566 1562 1563 1555 1546 1542 1533 1522 1508 1494 1489 1493 1499 1506 1519 1545 1570 1596 1615 1637 1658 1681 1700 1716 1723 1728 1721 1705 1692 1682 1672 1656 1637 1616 1597 1579 1562 1544 1528 1523 1512 1505 1510 1516 1521 1525 1529 1535 1537 1537 1539 1553 1570 1584 1595 1605 1609 1602 1587 1568 1545 1525 1502 1475 1451 1426 1411 1408 1405 1391 1379 1382 1394 1407 1417 1425 1430 1432 1441 1452 1461 1468 1467 1459 1458 1458 1458 1455 1453 1463 1473 1479 1484 1488 1486 1482 1478 1483 1490 1493 1499 1511 1524 1534 1553 1582 1606 1620 1635 1653 1659 1654 1648 1642 1633
1307 1315 1328 1337 1345 1355 1372 1387 1400 1418 1432 1444 1454 1442 1418 1397 1382 1370 1354 1335 1315 1301 1291 1273 1254 1243 1237 1229 1216 1201 1190 1185 1183 1183 1185 1187 1188 1190 1191 1185 1173 1161 1144 1127 1117 1134 1157 1178 1202 1218 1234 1247 1261 1275 1291 1310 1329 1347 1354 1357 1352 1343 1344 1352 1362 1359 1353 1360 1363 1358 1353 1351 1355 1359 1362 1364 1370 1380 1389 1397 1407 1419 1431 1447 1465 1491 1519 1546 1559 1555 1543 1530 1521 1511 1503 1503 1507 1513 1519 1525 1534 1544 1553 1560 1563 1553 1545 1541 1535 1525 1518 1510 1499 1484 1470 1468 1476 1485 1496 1520 1548 1572 1601 1625 1646 1663 1682 1700 1716 1725 1731 1724 1708 1696 1688 1676 1661 1643 1624 1603 1583 1565 1547 1527 1508 1499 1504 1513 1519 1523 1528 1532 1539 1542 1540 1542 1554 1568 1584 1593 1603 1612 1610 1596 1577 1553 1533 1511 1484 1458 1440 1431 1429 1424 1413 1402 1408 1419 1433 1447 1456 1458 1461 1472 1481 1491 1500 1503 1491 1488 1486 1484 1481 1481 1490 1500 1505 1507 1510 1507 1503 1501 1504 1507 1508 1515 1525 1536 1548 1565 1590 1616 1631 1646 1661 1654 1642 1636 1628 1620
1285 1299 1311 1319 1328 1341 1354 1367 1380 1397 1416 1426 1438 1434 1414 1397 1384 1370 1352 1333 1314 1297 1281 1266 1249 1235 1227 1220 1208 1196 1184 1169 1162 1163 1163 1165 1167 1170 1169 1167 1159 1144 1131 1116 1113 1133 1158 1182 1205 1227 1250 1266 1282 1296 1314 1335 1354 1370 1384 1390 1385 1376 1377 1385 1391 1387 1380 1385 1386 1380 1374 1372 1375 1382 1389 1393 1400 1410 1418 1423 1428 1437 1450 1467 1484 1498 1523 1550 1553 1542 1530 1518 1509 1499 1493 1494 1498 1502 1508 1514 1522 1530 1539 1552 1552 1542 1532 1523 1517 1505 1492 1481 1471 1456 1442 1444 1455 1469 1494 1523 1555 1575 1602 1626 1647 1667 1688 1709 1726 1738 1739 1732 1717 1706 1696 1679 1662 1648 1629 1610 1590 1570 1548 1524 1502 1495 1505 1513 1516 1522 1530 1534 1541 1544 1542 1545 1553 1563 1576 1588 1601 1615 1614 1600 1583 1560 1538 1516 1490 1468 1458 1450 1447 1446 1440 1431 1435 1446 1458 1470 1482 1484 1490 1499 1509 1521 1531 1531 1524 1519 1517 1512 1510 1510 1518 1528 1531 1533 1537 1533 1526 1522 1524 1528 1529 1536 1546 1550 1564 1579 1603 1627 1643 1658 1660 1647 1635 1625 1614 1606
1270 1283 1293 1305 1317 1328 1338 1349 1361 1376 1391 1408 1424 1426 1412 1399 1383 1366 1349 1329 1310 1294 1279 1265 1250 1235 1224 1217 1210 1203 1193 1178 1165 1154 1145 1147 1147 1147 1148 1151 1151 1136 1116 1105 1125 1147 1168 1191 1207 1228 1253 1273 1289 1309 1331 1348 1369 1391 1403 1411 1412 1406 1410 1416 1420 1415 1406 1409 1408 1402 1396 1393 1395 1402 1411 1421 1430 1439 1445 1446 1446 1456 1467 1482 1499 1511 1526 1547 1541 1528 1517 1507 1497 1487 1483 1485 1490 1494 1498 1504 1512 1519 1528 1542 1544 1531 1519 1509 1501 1484 1467 1455 1442 1428 1417 1421 1432 1462 1493 1528 1555 1578 1603 1629 1655 1681 1705 1726 1741 1750 1745 1737 1723 1709 1697 1679 1660 1646 1632 1613 1591 1568 1541 1515 1495 1490 1497 1504 1508 1516 1528 1534 1542 1544 1540 1539 1547 1558 1572 1589 1603 1615 1614 1600 1583 1563 1541 1517 1494 1483 1475 1469 1469 1471 1466 1456 1461 1471 1481 1492 1505 1511 1523 1541 1545 1551 1562 1563 1555 1552 1549 1545 1542 1541 1545 1553 1558 1560 1563 1558 1548 1544 1548 1553 1551 1559 1565 1566 1578 1592 1616 1635 1658 1658 1647 1635 1623 1613 1602 1594
1255 1266 1277 1291 1305 1316 1323 1334 1348 1360 1379 1398 1416 1421 1410 1397 1378 1357 1341 1322 1304 1291 1278 1264 1252 1238 1231 1227 1224 1217 1206 1190 1176 1165 1154 1145 1133 1126 1127 1132 1136 1131 1113 1106 1124 1146 1168 1191 1209 1231 1256 1278 1297 1317 1343 1364 1374 1383 1389 1395 1405 1416 1435 1441 1441 1440 1437 1432 1428 1423 1417 1418 1420 1422 1431 1443 1457 1465 1467 1465 1463 1472 1483 1497 1513 1526 1537 1547 1533 1515 1504 1496 1486 1475 1471 1473 1480 1485 1488 1493 1502 1507 1516 1530 1534 1520 1505 1494 1481 1462 1444 1431 1416 1402 1395 1404 1433 1465 1499 1532 1562 1590 1617 1644 1672 1698 1722 1744 1755 1756 1747 1738 1726 1710 1695 1678 1658 1640 1624 1606 1585 1559 1531 1507 1488 1484 1491 1498 1503 1511 1522 1530 1537 1538 1535 1534 1542 1554 1569 1585 1600 1611 1615 1600 1582 1564 1542 1519 1505 1498 1491 1487 1488 1490 1488 1480 1485 1494 1503 1516 1532 1540 1552 1564 1571 1578 1590 1594 1585 1584 1583 1580 1576 1571 1574 1582 1587 1592 1588 1580 1572 1572 1573 1572 1572 1575 1580 1580 1587 1605 1627 1645 1652 1643 1632 1622 1612 1603 1592 1584
1239 1252 1267 1284 1298 1307 1316 1324 1334 1347 1363 1382 1399 1414 1408 1391 1370 1351 1336 1320 1301 1287 1274 1263 1255 1248 1242 1240 1241 1233 1220 1204 1191 1180 1168 1157 1144 1128 1114 1113 1116 1115 1104 1104 1125 1145 1166 1192 1215 1238 1262 1287 1309 1329 1349 1353 1356 1360 1364 1370 1380 1393 1410 1421 1430 1441 1454 1459 1452 1446 1444 1444 1443 1446 1456 1469 1478 1484 1485 1482 1483 1491 1500 1512 1526 1541 1546 1539 1523 1502 1492 1484 1474 1464 1458 1461 1467 1473 1474 1477 1486 1492 1499 1518 1520 1506 1489 1476 1461 1441 1423 1407 1394 1383 1382 1411 1442 1476 1510 1543 1573 1603 1633 1659 1687 1713 1736 1752 1758 1753 1743 1730 1717 1708 1692 1670 1647 1629 1613 1596 1573 1547 1522 1500 1483 1480 1488 1495 1501 1507 1514 1520 1525 1527 1528 1531 1539 1551 1565 1581 1597 1609 1614 1603 1585 1566 1546 1527 1521 1516 1509 1505 1504 1507 1507 1500 1504 1514 1527 1539 1552 1571 1582 1590 1599 1609 1620 1623 1617 1615 1613 1612 1608 1604 1603 1610 1615 1617 1613 1606 1599 1594 1591 1588 1586 1586 1591 1596 1602 1617 1635 1652 1643 1629 1619 1609 1599 1591 1584 1577
1225 1238 1255 1274 1286 1295 1305 1314 1323 1335 1352 1368 1386 1403 1401 1382 1362 1345 1331 1317 1300 1287 1276 1268 1262 1256 1251 1252 1254 1246 1235 1222 1208 1197 1184 1172 1161 1143 1125 1112 1098 1100 1096 1113 1135 1151 1168 1194 1220 1243 1263 1287 1309 1325 1328 1330 1333 1336 1339 1344 1355 1366 1381 1390 1406 1426 1441 1457 1469 1471 1469 1467 1466 1473 1483 1490 1496 1500 1500 1500 1504 1511 1516 1526 1539 1555 1550 1528 1511 1490 1480 1472 1460 1449 1445 1448 1454 1458 1460 1463 1471 1479 1489 1502 1501 1488 1472 1458 1445 1424 1404 1386 1373 1370 1393 1424 1454 1486 1519 1551 1578 1610 1642 1669 1697 1724 1745 1744 1737 1730 1720 1709 1699 1687 1672 1651 1631 1616 1602 1582 1561 1536 1512 1491 1475 1477 1486 1492 1497 1502 1504 1508 1512 1515 1518 1524 1536 1552 1566 1580 1598 1612 1620 1607 1590 1572 1552 1542 1536 1532 1529 1528 1526 1523 1524 1523 1521 1534 1550 1565 1579 1591 1604 1618 1633 1639 1648 1649 1648 1647 1643 1640 1638 1635 1631 1633 1640 1639 1635 1634 1624 1614 1608 1601 1597 1598 1604 1611 1618 1630 1641 1648 1633 1617 1606 1595 1586 1577 1572 1570
1219 1231 1249 1268 1278 1286 1298 1309 1321 1334 1348 1363 1382 1400 1395 1378 1358 1341 1327 1314 1303 1292 1283 1276 1270 1265 1260 1264 1265 1258 1250 1238 1225 1212 1199 1186 1173 1154 1136 1123 1108 1095 1098 1117 1136 1153 1171 1192 1213 1234 1258 1283 1306 1312 1307 1308 1311 1313 1316 1323 1329 1340 1354 1367 1387 1404 1423 1442 1460 1475 1489 1488 1489 1494 1503 1508 1514 1517 1517 1517 1521 1530 1531 1538 1548 1555 1540 1517 1501 1481 1469 1458 1444 1434 1429 1435 1440 1444 1447 1451 1459 1467 1482 1491 1483 1470 1458 1445 1430 1408 1387 1366 1353 1375 1402 1437 1469 1498 1527 1557 1585 1618 1652 1680 1708 1734 1726 1716 1708 1702 1695 1686 1676 1663 1647 1629 1613 1601 1584 1565 1546 1526 1504 1483 1467 1471 1480 1488 1494 1495 1494 1496 1500 1504 1508 1518 1534 1551 1566 1581 1598 1614 1621 1612 1597 1579 1567 1557 1550 1546 1546 1551 1545 1544 1542 1542 1542 1554 1572 1589 1604 1617 1626 1638 1655 1669 1676 1681 1679 1677 1670 1667 1665 1663 1659 1658 1662 1662 1657 1654 1645 1637 1630 1618 1612 1610 1617 1627 1633 1643 1651 1648 1625 1609 1594 1583 1574 1564 1559 1560
1219 1230 1244 1261 1273 1281 1294 1306 1322 1337 1349 1363 1382 1402 1396 1381 1364 1348 1332 1319 1309 1300 1291 1285 1279 1274 1273 1277 1277 1270 1260 1249 1236 1223 1209 1196 1182 1165 1150 1137 1119 1103 1098 1108 1127 1148 1166 1186 1209 1234 1262 1288 1300 1293 1287 1287 1291 1294 1298 1299 1305 1318 1336 1351 1368 1387 1408 1428 1445 1460 1473 1487 1496 1503 1509 1516 1525 1530 1531 1528 1528 1523 1527 1533 1539 1542 1527 1506 1486 1471 1453 1442 1429 1420 1417 1421 1428 1432 1434 1437 1444 1459 1473 1478 1468 1453 1442 1428 1412 1389 1367 1348 1354 1379 1409 1446 1479 1510 1537 1565 1594 1631 1665 1693 1716 1711 1701 1692 1684 1678 1671 1663 1652 1639 1623 1606 1592 1579 1563 1544 1529 1515 1496 1477 1461 1463 1470 1479 1486 1486 1486 1488 1491 1496 1501 1513 1531 1547 1562 1580 1599 1617 1629 1618 1602 1594 1585 1575 1566 1560 1561 1568 1565 1566 1566 1565 1566 1576 1591 1611 1627 1638 1647 1661 1675 1689 1698 1708 1714 1709 1701 1697 1693 1690 1693 1685 1683 1687 1690 1687 1670 1661 1654 1641 1630 1624 1632 1640 1646 1655 1651 1638 1620 1602 1585 1574 1568 1558 1553 1553
1223 1236 1249 1264 1276 1285 1294 1306 1323 1338 1349 1362 1380 1396 1402 1391 1375 1359 1342 1329 1320 1313 1302 1292 1285 1283 1287 1289 1285 1279 1269 1257 1244 1230 1217 1205 1191 1178 1164 1148 1127 1108 1093 1095 1116 1139 1164 1187 1212 1237 1262 1284 1283 1275 1266 1267 1271 1278 1279 1279 1290 1307 1323 1338 1354 1374 1395 1413 1430 1444 1457 1469 1480 1489 1500 1513 1526 1535 1534 1523 1510 1507 1512 1518 1523 1532 1515 1493 1474 1458 1443 1428 1417 1406 1402 1407 1414 1419 1422 1424 1436 1450 1463 1468 1452 1438 1424 1409 1391 1370 1346 1331 1357 1386 1415 1451 1485 1516 1541 1570 1604 1641 1674 1697 1697 1689 1680 1672 1665 1658 1650 1640 1628 1617 1604 1589 1573 1558 1543 1527 1515 1502 1485 1468 1455 1457 1461 1469 1476 1477 1480 1483 1485 1489 1497 1513 1532 1548 1564 1583 1601 1620 1639 1622 1615 1609 1603 1595 1587 1582 1580 1588 1589 1591 1594 1594 1598 1604 1615 1629 1642 1656 1669 1683 1696 1707 1717 1725 1735 1734 1727 1722 1721 1720 1720 1712 1707 1713 1715 1703 1694 1683 1673 1662 1651 1644 1648 1650 1652 1665 1642 1629 1614 1595 1579 1568 1563 1554 1548 1545
1228 1239 1252 1264 1277 1290 1302 1315 1329 1342 1353 1366 1381 1399 1410 1402 1388 1371 1354 1341 1331 1322 1314 1301 1294 1295 1299 1303 1296 1289 1279 1265 1251 1238 1225 1214 1201 1188 1175 1154 1132 1115 1099 1089 1104 1126 1156 1186 1208 1231 1250 1269 1268 1258 1248 1246 1248 1255 1260 1268 1282 1298 1314 1329 1345 1363 1382 1400 1416 1430 1442 1454 1466 1477 1489 1505 1519 1529 1522 1507 1493 1491 1497 1503 1509 1518 1510 1483 1463 1443 1435 1418 1407 1395 1388 1391 1397 1404 1411 1419 1428 1439 1459 1453 1436 1422 1405 1387 1369 1349 1329 1337 1366 1394 1421 1457 1491 1519 1547 1579 1614 1648 1678 1684 1679 1671 1663 1656 1648 1640 1630 1618 1604 1594 1582 1568 1555 1540 1525 1511 1499 1486 1470 1453 1454 1461 1466 1471 1478 1482 1486 1488 1492 1498 1507 1525 1543 1558 1574 1591 1609 1626 1627 1619 1615 1618 1616 1618 1608 1606 1604 1608 1611 1613 1620 1623 1628 1637 1648 1654 1659 1671 1690 1704 1716 1727 1736 1740 1741 1737 1733 1732 1738 1739 1744 1743 1737 1739 1739 1726 1716 1702 1689 1686 1674 1664 1663 1662 1650 1647 1630 1619 1613 1596 1578 1563 1554 1546 1540 1536
1234 1243 1253 1263 1272 1287 1307 1324 1337 1348 1357 1370 1385 1403 1420 1417 1402 1386 1368 1353 1342 1334 1323 1312 1303 1304 1308 1311 1308 1300 1289 1274 1259 1246 1236 1223 1213 1198 1181 1163 1141 1121 1099 1084 1097 1122 1149 1177 1199 1220 1236 1252 1253 1241 1230 1224 1227 1234 1243 1257 1272 1289 1306 1323 1340 1355 1371 1389 1405 1418 1429 1441 1455 1466 1480 1498 1512 1513 1501 1485 1472 1474 1480 1486 1493 1504 1495 1468 1449 1432 1420 1411 1395 1382 1374 1375 1379 1386 1399 1407 1415 1434 1443 1433 1418 1401 1383 1363 1344 1326 1320 1347 1377 1402 1427 1462 1495 1525 1555 1586 1617 1648 1665 1664 1658 1652 1645 1637 1631 1624 1612 1596 1582 1570 1560 1548 1537 1524 1509 1495 1481 1468 1457 1459 1462 1467 1471 1474 1481 1489 1494 1498 1503 1511 1520 1537 1553 1568 1586 1603 1615 1617 1608 1598 1594 1600 1601 1603 1599 1599 1601 1602 1605 1615 1623 1634 1642 1653 1665 1678 1681 1688 1705 1722 1736 1744 1743 1737 1726 1719 1709 1712 1718 1717 1724 1733 1738 1742 1747 1745 1735 1719 1706 1698 1689 1680 1674 1660 1650 1642 1631 1615 1608 1597 1577 1557 1548 1540 1533 1526
1234 1243 1253 1262 1271 1287 1306 1327 1341 1351 1363 1374 1388 1406 1425 1432 1418 1402 1385 1369 1356 1343 1331 1320 1310 1312 1316 1320 1317 1309 1298 1284 1270 1257 1246 1233 1222 1205 1186 1168 1147 1126 1102 1079 1095 1120 1145 1166 1182 1203 1223 1234 1234 1224 1212 1203 1204 1215 1231 1248 1265 1282 1299 1316 1333 1350 1368 1381 1398 1414 1423 1436 1447 1458 1470 1485 1492 1491 1478 1464 1453 1453 1459 1466 1475 1483 1477 1457 1437 1419 1406 1395 1380 1365 1357 1358 1363 1370 1384 1396 1408 1420 1418 1409 1395 1374 1355 1337 1317 1303 1328 1357 1383 1407 1431 1465 1498 1531 1560 1591 1622 1650 1652 1642 1636 1632 1626 1617 1612 1603 1591 1578 1564 1551 1540 1528 1517 1504 1489 1475 1462 1457 1461 1464 1467 1472 1474 1477 1481 1490 1500 1507 1513 1520 1529 1546 1563 1579 1597 1610 1605 1600 1591 1578 1572 1577 1581 1578 1575 1576 1575 1574 1575 1581 1590 1609 1624 1633 1644 1653 1662 1672 1694 1715 1731 1739 1734 1718 1705 1695 1683 1681 1688 1687 1695 1707 1716 1720 1725 1739 1746 1730 1718 1710 1693 1685 1670 1657 1648 1639 1628 1616 1600 1590 1574 1551 1539 1533 1523 1516
1228 1240 1252 1264 1275 1288 1307 1326 1340 1350 1358 1369 1382 1397 1417 1438 1436 1419 1401 1386 1373 1359 1346 1336 1325 1325 1326 1326 1324 1316 1307 1295 1282 1268 1256 1243 1226 1211 1191 1170 1151 1131 1108 1088 1093 1116 1138 1157 1169 1188 1208 1220 1215 1205 1195 1186 1192 1208 1226 1246 1263 1280 1298 1314 1332 1350 1365 1378 1391 1405 1414 1428 1439 1451 1467 1474 1470 1466 1457 1442 1432 1434 1439 1446 1456 1465 1465 1447 1429 1410 1393 1380 1365 1348 1340 1341 1347 1360 1374 1388 1399 1401 1390 1378 1363 1342 1324 1309 1293 1309 1338 1365 1390 1414 1438 1471 1505 1536 1567 1597 1628 1648 1641 1629 1619 1614 1607 1598 1589 1578 1567 1557 1544 1533 1523 1510 1495 1481 1467 1455 1458 1461 1462 1463 1464 1468 1472 1472 1476 1484 1496 1504 1511 1523 1534 1551 1567 1580 1592 1591 1583 1577 1571 1560 1551 1555 1560 1559 1553 1553 1551 1546 1549 1555 1571 1585 1599 1603 1612 1621 1630 1650 1671 1688 1708 1722 1715 1700 1686 1673 1660 1653 1659 1659 1669 1682 1690 1694 1706 1719 1730 1729 1717 1705 1689 1677 1669 1656 1645 1631 1621 1610 1594 1576 1565 1541 1528 1521 1512 1507
1229 1240 1252 1262 1271 1284 1303 1323 1340 1349 1355 1363 1375 1391 1411 1431 1443 1435 1419 1405 1392 1379 1366 1354 1341 1338 1336 1333 1330 1325 1317 1306 1293 1280 1264 1249 1231 1215 1194 1176 1159 1138 1118 1096 1089 1108 1133 1147 1160 1177 1193 1205 1196 1186 1177 1176 1191 1209 1229 1249 1266 1285 1303 1319 1337 1354 1366 1375 1390 1404 1416 1426 1436 1450 1461 1463 1449 1443 1438 1422 1409 1414 1422 1428 1437 1448 1451 1437 1419 1403 1386 1370 1354 1336 1323 1322 1333 1345 1357 1373 1385 1379 1364 1348 1331 1313 1297 1288 1300 1323 1349 1373 1398 1422 1449 1480 1512 1542 1573 1604 1632 1642 1631 1621 1610 1600 1589 1577 1566 1554 1543 1534 1522 1513 1506 1495 1479 1464 1449 1451 1457 1459 1460 1459 1461 1466 1471 1474 1479 1488 1500 1510 1517 1522 1526 1541 1558 1571 1580 1568 1558 1552 1546 1536 1527 1529 1536 1539 1534 1531 1526 1523 1524 1530 1543 1552 1557 1566 1576 1588 1600 1617 1640 1665 1688 1697 1693 1681 1667 1653 1640 1631 1633 1633 1643 1653 1659 1666 1685 1698 1716 1727 1719 1702 1683 1671 1662 1657 1644 1626 1611 1602 1586 1568 1556 1536 1522 1514 1506 1498
1233 1243 1253 1262 1271 1284 1300 1317 1331 1342 1349 1355 1368 1383 1405 1422 1435 1446 1437 1421 1410 1401 1389 1376 1363 1354 1350 1342 1337 1333 1327 1316 1305 1292 1273 1254 1234 1216 1199 1184 1167 1144 1122 1101 1084 1101 1123 1132 1150 1167 1182 1188 1177 1166 1161 1175 1194 1211 1230 1250 1269 1292 1310 1325 1344 1357 1367 1379 1393 1406 1420 1433 1445 1457 1452 1439 1428 1422 1416 1401 1388 1396 1405 1410 1420 1430 1435 1426 1408 1394 1379 1363 1347 1329 1310 1305 1313 1327 1343 1357 1365 1356 1340 1320 1301 1283 1270 1290 1315 1337 1361 1385 1408 1432 1459 1487 1519 1548 1578 1605 1630 1632 1623 1614 1603 1589 1576 1564 1549 1535 1522 1511 1502 1494 1489 1477 1460 1447 1438 1448 1456 1462 1465 1464 1464 1463 1466 1470 1477 1487 1502 1512 1514 1512 1516 1532 1550 1559 1556 1548 1538 1531 1522 1510 1500 1500 1509 1515 1512 1503 1498 1496 1496 1502 1515 1522 1531 1536 1546 1558 1576 1596 1618 1642 1659 1669 1669 1659 1647 1635 1621 1610 1611 1611 1618 1621 1625 1642 1666 1686 1706 1725 1721 1703 1680 1668 1661 1650 1645 1625 1607 1594 1580 1563 1551 1536 1518 1507 1497 1489
1242 1250 1255 1263 1273 1286 1299 1313 1325 1335 1341 1347 1356 1370 1388 1410 1425 1440 1450 1440 1428 1419 1412 1400 1386 1376 1367 1357 1349 1343 1339 1330 1319 1303 1283 1260 1239 1220 1207 1193 1175 1153 1130 1110 1092 1093 1110 1117 1136 1155 1169 1170 1159 1146 1146 1172 1197 1216 1234 1254 1273 1294 1312 1326 1344 1359 1371 1385 1398 1411 1426 1437 1450 1442 1432 1418 1406 1400 1395 1380 1367 1372 1383 1390 1400 1410 1417 1412 1395 1382 1371 1356 1339 1319 1298 1287 1294 1311 1325 1342 1343 1331 1314 1293 1274 1257 1270 1300 1327 1350 1373 1396 1418 1441 1466 1490 1521 1550 1578 1604 1624 1625 1616 1609 1597 1581 1566 1551 1537 1524 1510 1499 1488 1471 1463 1450 1436 1427 1439 1450 1458 1463 1462 1458 1455 1455 1456 1461 1470 1480 1489 1496 1499 1503 1511 1531 1547 1546 1536 1527 1518 1509 1498 1487 1478 1483 1485 1489 1489 1481 1473 1471 1471 1480 1488 1498 1505 1509 1518 1537 1558 1580 1598 1616 1631 1642 1643 1636 1626 1614 1601 1589 1587 1586 1589 1591 1600 1624 1650 1674 1693 1711 1718 1703 1687 1670 1661 1648 1634 1627 1607 1589 1573 1557 1547 1534 1518 1499 1487 1477
1246 1254 1261 1265 1275 1288 1299 1309 1322 1330 1337 1344 1353 1364 1381 1397 1412 1431 1446 1449 1444 1438 1427 1417 1403 1393 1383 1372 1366 1358 1352 1343 1331 1312 1291 1271 1249 1232 1220 1202 1184 1163 1141 1118 1097 1085 1094 1100 1119 1139 1152 1152 1146 1131 1143 1167 1194 1220 1238 1256 1275 1292 1309 1328 1346 1363 1377 1391 1405 1421 1431 1433 1424 1419 1411 1398 1384 1378 1371 1359 1345 1349 1361 1369 1381 1393 1406 1404 1389 1371 1358 1349 1332 1310 1287 1270 1278 1294 1312 1326 1320 1304 1287 1268 1253 1260 1285 1312 1337 1360 1383 1405 1428 1450 1471 1493 1520 1550 1577 1602 1623 1618 1609 1601 1590 1575 1559 1545 1534 1517 1503 1492 1479 1461 1441 1424 1417 1429 1439 1446 1451 1452 1451 1449 1448 1449 1452 1458 1465 1472 1478 1485 1494 1503 1515 1535 1537 1525 1514 1503 1495 1485 1475 1466 1458 1460 1467 1469 1469 1458 1450 1447 1446 1454 1463 1472 1477 1481 1497 1519 1541 1556 1572 1590 1610 1627 1622 1615 1604 1592 1580 1568 1565 1563 1564 1568 1591 1615 1637 1658 1674 1693 1706 1700 1686 1672 1657 1645 1631 1618 1606 1587 1569 1555 1543 1533 1515 1497 1478 1466
1246 1254 1263 1271 1278 1289 1299 1309 1318 1327 1336 1342 1352 1364 1379 1392 1405 1418 1430 1437 1440 1440 1434 1430 1417 1407 1398 1387 1382 1371 1361 1351 1338 1324 1305 1283 1267 1254 1239 1218 1200 1175 1152 1125 1104 1083 1070 1082 1101 1122 1134 1136 1129 1120 1143 1166 1191 1213 1232 1250 1269 1287 1306 1327 1348 1364 1380 1393 1407 1419 1420 1410 1401 1395 1391 1377 1361 1356 1348 1338 1325 1329 1340 1351 1364 1381 1395 1395 1378 1362 1347 1336 1321 1301 1278 1258 1260 1277 1299 1309 1297 1281 1264 1246 1245 1272 1298 1321 1343 1366 1389 1415 1439 1457 1474 1493 1514 1541 1569 1593 1609 1609 1601 1591 1581 1570 1557 1544 1529 1514 1500 1485 1469 1454 1432 1414 1413 1424 1431 1435 1440 1444 1447 1448 1447 1449 1452 1458 1464 1471 1479 1489 1501 1511 1524 1527 1516 1503 1490 1478 1469 1461 1453 1446 1439 1439 1450 1451 1448 1439 1429 1426 1425 1434 1440 1446 1450 1463 1482 1505 1516 1529 1545 1571 1597 1616 1608 1594 1584 1571 1560 1548 1544 1541 1543 1560 1582 1603 1621 1637 1654 1672 1687 1692 1681 1669 1657 1643 1632 1618 1600 1581 1566 1552 1541 1530 1511 1493 1474 1453
1246 1253 1263 1271 1281 1290 1299 1308 1314 1324 1336 1347 1354 1368 1379 1390 1402 1414 1422 1424 1425 1427 1425 1423 1421 1423 1415 1405 1397 1384 1373 1362 1349 1335 1319 1301 1291 1278 1257 1233 1212 1187 1160 1135 1115 1098 1079 1071 1085 1106 1115 1118 1117 1122 1145 1170 1194 1214 1231 1250 1267 1286 1308 1331 1351 1367 1383 1394 1398 1398 1395 1389 1380 1370 1367 1354 1339 1333 1326 1318 1307 1310 1319 1333 1353 1369 1385 1383 1365 1351 1344 1329 1311 1291 1270 1248 1244 1260 1283 1289 1276 1260 1243 1226 1250 1279 1305 1329 1350 1371 1396 1422 1444 1460 1476 1494 1511 1531 1558 1581 1601 1596 1592 1586 1576 1565 1553 1538 1525 1510 1495 1483 1467 1440 1424 1404 1403 1413 1422 1428 1434 1437 1443 1447 1451 1455 1459 1464 1473 1480 1485 1494 1507 1517 1521 1512 1497 1482 1466 1454 1445 1437 1432 1428 1422 1418 1425 1431 1428 1419 1413 1410 1408 1415 1418 1422 1431 1448 1466 1480 1491 1505 1531 1560 1588 1607 1600 1580 1567 1555 1542 1530 1525 1522 1531 1553 1573 1591 1603 1613 1625 1650 1665 1672 1678 1667 1657 1645 1630 1617 1601 1580 1563 1549 1537 1525 1509 1490 1472 1449
1250 1255 1265 1273 1281 1290 1300 1308 1317 1324 1335 1347 1360 1372 1382 1390 1403 1414 1418 1417 1413 1410 1407 1407 1406 1413 1419 1418 1414 1401 1389 1371 1354 1341 1332 1321 1311 1294 1275 1249 1224 1199 1175 1154 1135 1118 1093 1071 1073 1093 1095 1100 1105 1125 1150 1174 1197 1218 1236 1255 1271 1290 1315 1337 1357 1372 1384 1387 1380 1376 1373 1368 1359 1349 1339 1326 1315 1311 1303 1296 1289 1288 1299 1320 1341 1358 1374 1377 1359 1343 1329 1320 1298 1281 1260 1237 1233 1253 1269 1269 1257 1242 1225 1230 1256 1282 1308 1332 1356 1379 1403 1428 1448 1465 1481 1498 1514 1530 1550 1573 1584 1584 1580 1575 1568 1561 1552 1541 1525 1510 1496 1474 1437 1415 1397 1384 1394 1407 1413 1422 1430 1435 1442 1449 1455 1461 1465 1471 1479 1488 1491 1500 1510 1513 1507 1496 1481 1463 1446 1434 1424 1417 1414 1411 1404 1397 1403 1411 1410 1401 1396 1393 1389 1394 1399 1404 1420 1433 1443 1456 1470 1494 1521 1551 1580 1602 1590 1574 1555 1539 1525 1513 1507 1504 1524 1543 1558 1573 1584 1590 1606 1625 1643 1654 1659 1669 1658 1648 1633 1618 1600 1582 1566 1550 1536 1524 1509 1492 1472 1448
1258 1259 1268 1275 1280 1290 1300 1309 1319 1333 1342 1348 1363 1372 1379 1389 1402 1415 1412 1409 1402 1391 1386 1386 1387 1393 1399 1405 1411 1409 1397 1381 1365 1355 1347 1338 1326 1307 1287 1263 1242 1220 1197 1176 1158 1134 1104 1079 1062 1079 1078 1093 1112 1132 1154 1180 1204 1225 1246 1267 1283 1300 1323 1343 1360 1376 1378 1374 1364 1358 1353 1345 1336 1326 1315 1305 1297 1294 1284 1278 1268 1268 1286 1307 1327 1346 1358 1355 1352 1339 1323 1302 1284 1263 1243 1225 1228 1244 1255 1251 1241 1225 1209 1234 1263 1287 1310 1334 1360 1382 1406 1430 1452 1469 1484 1501 1517 1532 1549 1571 1586 1583 1575 1571 1567 1559 1546 1529 1514 1500 1479 1455 1427 1403 1382 1369 1380 1395 1404 1415 1424 1429 1434 1440 1449 1457 1464 1471 1478 1487 1496 1507 1513 1501 1489 1478 1463 1446 1430 1419 1409 1403 1399 1395 1386 1380 1382 1389 1389 1380 1374 1370 1368 1374 1381 1388 1408 1422 1430 1443 1462 1487 1513 1540 1569 1588 1579 1561 1543 1521 1506 1493 1488 1494 1511 1525 1538 1548 1561 1575 1593 1608 1620 1637 1644 1652 1663 1655 1636 1621 1602 1583 1567 1553 1538 1524 1508 1491 1470 1447
1264 1264 1267 1274 1280 1289 1300 1311 1321 1334 1346 1356 1368 1377 1382 1391 1403 1406 1400 1394 1386 1373 1368 1370 1369 1371 1378 1386 1392 1397 1399 1391 1384 1373 1365 1356 1341 1320 1298 1280 1263 1242 1217 1195 1173 1145 1112 1080 1055 1072 1076 1106 1130 1149 1167 1188 1214 1236 1256 1277 1296 1313 1332 1349 1364 1368 1365 1357 1347 1338 1330 1320 1311 1303 1294 1287 1280 1275 1267 1258 1250 1256 1277 1299 1318 1337 1348 1334 1326 1321 1305 1292 1270 1248 1227 1213 1216 1234 1240 1236 1227 1215 1217 1240 1268 1292 1316 1340 1367 1390 1412 1431 1451 1470 1486 1503 1521 1540 1558 1574 1576 1571 1566 1561 1553 1543 1533 1520 1505 1486 1470 1447 1423 1399 1375 1354 1362 1377 1389 1399 1407 1413 1422 1431 1443 1455 1465 1473 1481 1491 1503 1515 1516 1496 1475 1460 1447 1432 1419 1407 1398 1392 1385 1376 1365 1363 1364 1362 1364 1361 1355 1349 1350 1358 1367 1380 1399 1414 1425 1439 1457 1484 1509 1533 1557 1576 1566 1547 1529 1509 1487 1472 1466 1482 1494 1510 1521 1529 1542 1561 1581 1594 1608 1621 1631 1636 1648 1656 1645 1623 1605 1584 1569 1555 1542 1527 1511 1493 1473 1453
1267 1269 1271 1276 1282 1289 1300 1312 1323 1335 1347 1359 1373 1385 1390 1394 1397 1392 1385 1377 1367 1357 1351 1352 1353 1352 1357 1366 1371 1375 1377 1379 1387 1388 1379 1365 1349 1332 1317 1302 1284 1261 1236 1208 1181 1150 1117 1082 1056 1061 1078 1115 1145 1172 1189 1209 1227 1246 1265 1285 1306 1324 1340 1357 1362 1357 1348 1339 1328 1319 1311 1300 1291 1283 1274 1267 1260 1254 1247 1240 1239 1257 1278 1300 1322 1338 1336 1319 1303 1298 1286 1269 1253 1236 1217 1203 1205 1223 1226 1221 1213 1203 1223 1245 1269 1296 1322 1347 1374 1397 1417 1436 1456 1475 1494 1511 1530 1549 1567 1565 1557 1549 1541 1537 1527 1521 1511 1498 1484 1459 1446 1430 1410 1386 1363 1337 1339 1354 1369 1384 1395 1405 1416 1426 1438 1453 1468 1477 1485 1495 1507 1519 1513 1493 1472 1454 1435 1423 1410 1397 1387 1380 1369 1358 1349 1347 1347 1345 1344 1342 1335 1330 1335 1344 1354 1374 1393 1406 1418 1436 1455 1480 1506 1531 1552 1565 1553 1536 1516 1499 1479 1456 1454 1467 1481 1498 1509 1517 1530 1547 1570 1584 1596 1608 1618 1622 1628 1639 1643 1638 1622 1599 1580 1566 1551 1535 1517 1501 1483 1467
1270 1274 1278 1280 1285 1293 1303 1315 1326 1337 1350 1364 1378 1388 1390 1390 1384 1377 1370 1361 1351 1343 1334 1335 1337 1335 1340 1349 1353 1353 1353 1359 1371 1383 1391 1381 1365 1350 1335 1323 1304 1279 1252 1215 1183 1151 1117 1083 1060 1049 1080 1113 1147 1180 1207 1228 1247 1258 1274 1294 1314 1332 1347 1356 1351 1342 1332 1323 1312 1303 1294 1285 1274 1264 1255 1247 1242 1235 1228 1221 1241 1263 1283 1305 1325 1339 1324 1309 1295 1274 1267 1257 1240 1225 1207 1194 1198 1214 1216 1208 1199 1207 1227 1247 1269 1295 1323 1349 1376 1400 1422 1440 1460 1481 1501 1519 1538 1558 1559 1551 1540 1526 1512 1508 1510 1500 1483 1466 1451 1434 1415 1401 1382 1361 1334 1312 1324 1338 1355 1369 1381 1395 1406 1422 1437 1450 1465 1475 1486 1497 1507 1517 1508 1489 1471 1451 1433 1417 1400 1385 1373 1365 1355 1343 1334 1330 1329 1328 1325 1324 1317 1313 1319 1328 1341 1363 1383 1395 1413 1431 1452 1474 1500 1526 1549 1556 1544 1530 1509 1491 1475 1448 1444 1454 1472 1488 1496 1506 1520 1540 1562 1577 1587 1599 1610 1612 1613 1621 1630 1639 1638 1618 1598 1581 1564 1548 1531 1516 1499 1483
1276 1279 1282 1286 1290 1298 1309 1319 1331 1341 1356 1372 1386 1393 1395 1386 1375 1364 1357 1349 1338 1329 1320 1317 1320 1318 1320 1327 1330 1331 1335 1343 1355 1371 1389 1395 1387 1370 1353 1337 1316 1286 1248 1212 1179 1148 1118 1093 1074 1057 1075 1111 1147 1182 1211 1238 1257 1275 1286 1301 1319 1336 1348 1342 1336 1327 1316 1307 1298 1288 1278 1269 1259 1247 1236 1228 1221 1214 1208 1223 1246 1268 1290 1312 1327 1312 1303 1293 1279 1269 1249 1241 1233 1217 1198 1185 1189 1204 1204 1199 1192 1213 1233 1250 1271 1295 1322 1350 1376 1400 1422 1440 1462 1485 1506 1525 1543 1550 1544 1534 1520 1505 1491 1481 1482 1470 1455 1438 1423 1412 1395 1376 1355 1335 1314 1297 1306 1325 1344 1360 1376 1389 1402 1418 1434 1447 1459 1469 1482 1493 1504 1511 1500 1484 1467 1449 1430 1413 1394 1375 1363 1355 1343 1330 1320 1315 1313 1313 1309 1306 1300 1296 1302 1312 1331 1352 1371 1389 1406 1425 1445 1468 1492 1519 1542 1550 1537 1524 1502 1483 1463 1441 1435 1447 1464 1477 1484 1496 1513 1533 1552 1567 1580 1592 1603 1605 1602 1604 1614 1624 1629 1628 1612 1594 1574 1556 1542 1526 1507 1489
1281 1283 1287 1293 1299 1305 1316 1325 1334 1346 1361 1373 1384 1393 1394 1387 1376 1361 1345 1335 1325 1314 1302 1298 1304 1298 1298 1301 1304 1311 1323 1334 1345 1361 1378 1396 1403 1386 1368 1339 1311 1274 1239 1204 1175 1152 1133 1111 1083 1054 1078 1111 1144 1178 1207 1234 1259 1281 1299 1309 1324 1336 1333 1325 1319 1312 1301 1293 1285 1276 1264 1255 1245 1232 1220 1209 1201 1192 1198 1225 1251 1274 1297 1318 1316 1303 1285 1278 1269 1255 1248 1228 1222 1212 1195 1177 1180 1194 1190 1187 1198 1217 1236 1252 1274 1298 1322 1351 1377 1399 1420 1440 1463 1487 1506 1524 1534 1532 1523 1514 1499 1484 1470 1457 1449 1434 1419 1406 1394 1384 1369 1351 1334 1316 1294 1278 1293 1312 1329 1346 1365 1379 1395 1411 1425 1436 1446 1455 1469 1483 1494 1501 1493 1478 1463 1446 1428 1409 1389 1372 1358 1345 1332 1319 1309 1304 1300 1296 1292 1290 1284 1282 1287 1301 1319 1339 1363 1382 1400 1418 1438 1460 1485 1510 1535 1544 1530 1515 1498 1477 1457 1436 1426 1438 1453 1463 1473 1488 1506 1526 1542 1558 1572 1582 1593 1596 1592 1588 1596 1604 1611 1620 1623 1610 1587 1565 1546 1530 1511 1493
1290 1287 1291 1296 1302 1309 1317 1323 1333 1346 1359 1369 1373 1380 1384 1382 1372 1355 1338 1321 1309 1297 1283 1279 1285 1279 1277 1278 1285 1298 1312 1326 1339 1355 1376 1398 1409 1390 1358 1327 1295 1264 1236 1206 1182 1162 1145 1118 1087 1059 1079 1110 1139 1170 1202 1230 1254 1275 1292 1308 1321 1322 1316 1309 1304 1298 1289 1280 1272 1262 1251 1241 1230 1217 1201 1187 1177 1172 1197 1227 1256 1282 1305 1310 1301 1288 1273 1260 1255 1241 1233 1219 1207 1205 1192 1174 1172 1179 1178 1181 1200 1220 1236 1255 1277 1302 1327 1353 1378 1402 1421 1442 1464 1484 1504 1520 1521 1509 1499 1489 1477 1463 1449 1435 1424 1414 1400 1390 1378 1362 1340 1323 1309 1293 1277 1263 1280 1297 1316 1335 1354 1370 1388 1404 1419 1430 1439 1446 1456 1473 1486 1499 1489 1474 1461 1446 1426 1406 1387 1370 1355 1341 1326 1312 1300 1292 1287 1282 1276 1274 1270 1269 1281 1291 1306 1330 1353 1373 1392 1411 1430 1453 1479 1502 1527 1540 1526 1508 1492 1472 1454 1432 1413 1426 1439 1451 1465 1482 1498 1518 1534 1549 1564 1577 1589 1589 1581 1574 1576 1583 1593 1605 1616 1616 1599 1576 1557 1539 1521 1501
1302 1303 1300 1299 1303 1309 1316 1323 1333 1345 1356 1360 1362 1362 1365 1366 1361 1349 1331 1312 1295 1279 1264 1263 1265 1260 1258 1264 1277 1293 1310 1327 1343 1360 1379 1402 1407 1384 1350 1314 1286 1265 1243 1218 1194 1169 1142 1117 1089 1056 1078 1104 1135 1169 1196 1221 1245 1265 1282 1299 1312 1313 1302 1294 1288 1283 1274 1266 1257 1246 1235 1223 1212 1200 1184 1169 1160 1170 1199 1231 1261 1287 1304 1300 1282 1268 1253 1239 1238 1226 1217 1209 1197 1188 1183 1169 1161 1166 1164 1182 1204 1222 1238 1258 1281 1306 1333 1358 1381 1405 1422 1445 1466 1486 1500 1509 1498 1486 1476 1464 1453 1440 1427 1415 1404 1394 1380 1369 1360 1348 1325 1307 1289 1270 1255 1258 1278 1295 1312 1330 1349 1368 1385 1403 1418 1429 1438 1444 1455 1472 1487 1496 1489 1474 1462 1446 1427 1406 1386 1369 1353 1337 1324 1310 1297 1286 1278 1270 1263 1258 1254 1258 1271 1280 1298 1321 1344 1364 1384 1404 1422 1445 1472 1494 1516 1531 1520 1503 1484 1463 1445 1424 1404 1410 1423 1439 1455 1473 1492 1513 1529 1543 1557 1573 1585 1580 1566 1557 1557 1561 1574 1589 1599 1605 1602 1585 1566 1549 1530 1509
1305 1306 1308 1310 1313 1316 1318 1324 1334 1344 1351 1349 1346 1347 1343 1343 1342 1334 1324 1305 1286 1265 1248 1245 1245 1242 1250 1265 1283 1298 1313 1329 1346 1365 1387 1405 1400 1375 1345 1316 1294 1273 1250 1229 1203 1172 1141 1114 1083 1055 1072 1100 1131 1161 1187 1212 1236 1254 1270 1288 1302 1306 1296 1283 1270 1264 1257 1249 1240 1230 1217 1205 1194 1182 1169 1156 1149 1173 1203 1234 1264 1290 1299 1282 1264 1246 1235 1225 1211 1209 1199 1190 1184 1175 1166 1159 1152 1154 1166 1185 1207 1227 1243 1261 1280 1306 1336 1359 1380 1401 1421 1445 1461 1474 1491 1495 1480 1467 1457 1443 1429 1416 1404 1392 1380 1369 1357 1345 1336 1329 1313 1293 1276 1258 1242 1260 1282 1302 1318 1333 1351 1368 1386 1404 1419 1428 1438 1445 1452 1470 1487 1497 1493 1480 1465 1445 1427 1407 1385 1366 1348 1332 1320 1309 1298 1286 1275 1267 1260 1247 1244 1249 1257 1270 1288 1311 1334 1355 1376 1395 1413 1435 1460 1482 1503 1518 1510 1493 1471 1453 1439 1421 1400 1394 1409 1428 1445 1464 1485 1506 1521 1536 1553 1570 1576 1568 1552 1541 1540 1544 1557 1569 1578 1583 1589 1591 1576 1557 1537 1519
1306 1308 1311 1312 1315 1323 1329 1333 1337 1340 1338 1335 1329 1326 1324 1321 1321 1313 1302 1288 1272 1251 1231 1226 1226 1230 1251 1268 1287 1305 1323 1341 1358 1378 1399 1410 1397 1372 1346 1324 1303 1281 1255 1228 1198 1168 1139 1112 1084 1055 1066 1095 1118 1145 1174 1200 1224 1242 1260 1280 1296 1300 1291 1275 1260 1246 1239 1232 1223 1212 1200 1188 1179 1167 1155 1144 1153 1178 1207 1234 1263 1286 1282 1262 1244 1227 1212 1204 1198 1183 1181 1173 1167 1161 1153 1148 1145 1153 1170 1187 1207 1228 1244 1262 1283 1305 1331 1356 1381 1402 1422 1441 1454 1471 1490 1494 1477 1461 1447 1429 1410 1394 1380 1369 1357 1345 1332 1319 1309 1305 1299 1288 1270 1248 1243 1259 1279 1302 1323 1336 1351 1369 1387 1404 1417 1424 1434 1442 1451 1467 1483 1496 1497 1484 1466 1444 1425 1405 1383 1362 1344 1328 1318 1309 1300 1288 1277 1269 1261 1248 1238 1240 1248 1261 1280 1301 1322 1344 1367 1388 1408 1427 1448 1470 1491 1510 1503 1482 1461 1444 1432 1414 1394 1383 1398 1420 1437 1453 1474 1497 1513 1529 1547 1560 1566 1561 1544 1528 1525 1529 1538 1547 1553 1560 1573 1586 1584 1566 1546 1527
1301 1304 1308 1309 1311 1317 1319 1321 1324 1322 1318 1314 1309 1303 1301 1298 1296 1288 1278 1263 1248 1234 1213 1206 1206 1230 1253 1275 1298 1317 1336 1356 1373 1393 1413 1413 1394 1373 1352 1330 1306 1280 1249 1220 1193 1168 1139 1110 1081 1052 1060 1086 1102 1131 1163 1193 1219 1243 1263 1281 1296 1299 1286 1269 1253 1237 1222 1215 1206 1195 1184 1174 1164 1154 1144 1139 1156 1180 1207 1234 1261 1279 1265 1245 1225 1208 1190 1181 1175 1167 1156 1153 1152 1145 1141 1137 1145 1159 1173 1186 1204 1224 1244 1266 1288 1310 1332 1356 1380 1401 1420 1438 1454 1472 1496 1493 1476 1458 1440 1422 1404 1388 1372 1359 1346 1329 1311 1295 1287 1284 1281 1274 1259 1244 1248 1262 1280 1300 1319 1336 1350 1367 1386 1403 1417 1425 1432 1442 1454 1469 1483 1494 1498 1483 1467 1447 1425 1403 1382 1361 1342 1327 1319 1311 1305 1292 1280 1270 1258 1244 1234 1231 1240 1256 1274 1291 1311 1334 1358 1382 1405 1424 1440 1458 1477 1494 1493 1472 1455 1440 1425 1407 1386 1377 1389 1410 1423 1437 1461 1485 1504 1520 1538 1546 1552 1547 1531 1513 1508 1511 1517 1523 1529 1539 1558 1575 1584 1576 1558 1539
1281 1284 1286 1285 1285 1292 1297 1300 1304 1302 1298 1296 1290 1281 1276 1273 1271 1264 1252 1239 1225 1211 1198 1188 1209 1236 1261 1286 1309 1330 1351 1373 1392 1412 1425 1415 1393 1371 1349 1323 1296 1273 1248 1219 1194 1166 1134 1106 1083 1052 1055 1074 1094 1125 1163 1195 1223 1246 1267 1285 1299 1298 1283 1265 1248 1231 1215 1198 1189 1179 1168 1161 1151 1140 1132 1144 1161 1182 1206 1233 1260 1277 1254 1230 1209 1192 1174 1162 1153 1146 1141 1135 1132 1130 1129 1139 1149 1164 1178 1189 1205 1223 1245 1269 1293 1314 1337 1359 1380 1401 1420 1436 1453 1474 1492 1489 1474 1455 1433 1416 1402 1389 1375 1361 1349 1338 1321 1303 1285 1270 1263 1263 1251 1238 1254 1267 1287 1303 1316 1334 1354 1370 1387 1404 1419 1429 1436 1443 1455 1468 1482 1494 1498 1486 1472 1455 1433 1406 1382 1359 1341 1330 1323 1317 1309 1297 1283 1268 1256 1243 1234 1231 1236 1251 1268 1282 1301 1325 1348 1374 1398 1419 1434 1448 1464 1478 1476 1459 1445 1427 1417 1403 1385 1370 1380 1396 1409 1429 1450 1472 1492 1510 1527 1539 1538 1526 1511 1497 1494 1496 1499 1503 1510 1521 1541 1557 1567 1580 1572 1553
1257 1261 1265 1267 1270 1276 1283 1285 1285 1281 1276 1275 1268 1259 1254 1251 1248 1243 1230 1217 1203 1189 1179 1195 1219 1244 1270 1295 1318 1342 1365 1387 1408 1428 1434 1406 1379 1358 1340 1319 1294 1272 1245 1217 1189 1161 1135 1109 1081 1053 1044 1064 1092 1127 1164 1197 1225 1246 1264 1284 1303 1300 1281 1263 1243 1226 1209 1189 1172 1162 1153 1143 1134 1124 1132 1148 1166 1184 1206 1230 1256 1264 1244 1221 1199 1181 1163 1148 1136 1128 1123 1120 1116 1120 1133 1144 1155 1164 1180 1195 1212 1229 1250 1275 1297 1318 1340 1362 1381 1401 1420 1436 1454 1474 1492 1488 1472 1452 1433 1417 1406 1393 1381 1372 1364 1352 1335 1314 1297 1282 1268 1254 1241 1238 1255 1269 1294 1310 1320 1335 1354 1376 1391 1406 1420 1431 1441 1449 1458 1469 1482 1495 1499 1489 1477 1461 1439 1410 1384 1364 1350 1337 1328 1320 1310 1298 1284 1270 1257 1245 1233 1226 1228 1241 1257 1272 1290 1315 1339 1363 1387 1408 1424 1438 1455 1465 1465 1459 1435 1416 1401 1393 1376 1362 1367 1383 1403 1428 1441 1457 1473 1489 1513 1523 1520 1506 1491 1479 1479 1484 1486 1489 1497 1511 1527 1538 1553 1576 1581 1562
1239 1244 1250 1256 1261 1265 1270 1273 1268 1259 1252 1250 1244 1237 1232 1227 1226 1221 1209 1195 1181 1168 1179 1208 1232 1256 1280 1302 1326 1352 1378 1401 1424 1444 1428 1402 1377 1358 1337 1311 1287 1260 1233 1212 1189 1162 1132 1102 1077 1056 1042 1063 1096 1129 1160 1190 1218 1240 1258 1276 1296 1297 1282 1265 1240 1221 1201 1180 1160 1144 1138 1129 1115 1117 1135 1150 1166 1184 1203 1225 1249 1253 1230 1209 1189 1171 1152 1134 1122 1113 1108 1104 1109 1123 1136 1149 1161 1171 1178 1196 1217 1234 1253 1275 1296 1318 1343 1365 1386 1405 1423 1439 1455 1473 1487 1484 1470 1455 1440 1427 1414 1399 1385 1376 1369 1359 1342 1326 1314 1297 1284 1265 1247 1235 1253 1270 1294 1317 1329 1340 1355 1376 1398 1410 1423 1434 1443 1453 1464 1475 1487 1498 1504 1496 1481 1461 1437 1411 1391 1375 1358 1341 1331 1322 1310 1297 1286 1274 1260 1245 1231 1220 1217 1229 1248 1264 1284 1307 1330 1352 1375 1396 1413 1427 1442 1447 1448 1448 1430 1409 1392 1379 1366 1351 1359 1378 1398 1420 1429 1439 1455 1474 1491 1504 1500 1488 1473 1462 1463 1469 1474 1481 1491 1499 1512 1526 1548 1572 1579 1567
1224 1229 1236 1244 1252 1256 1259 1263 1259 1251 1241 1232 1225 1216 1209 1203 1201 1197 1186 1173 1159 1162 1189 1218 1244 1268 1291 1312 1336 1363 1390 1413 1429 1436 1427 1401 1371 1346 1322 1299 1279 1255 1230 1208 1184 1156 1127 1103 1086 1068 1041 1065 1095 1125 1154 1180 1206 1230 1249 1268 1284 1287 1274 1259 1240 1219 1195 1175 1151 1131 1121 1117 1109 1113 1131 1145 1159 1175 1196 1217 1242 1249 1222 1195 1176 1159 1141 1127 1113 1103 1096 1097 1111 1126 1140 1154 1166 1177 1190 1198 1212 1229 1249 1273 1295 1320 1345 1369 1390 1408 1425 1441 1457 1472 1485 1474 1462 1447 1434 1421 1406 1390 1374 1363 1355 1345 1335 1325 1311 1298 1284 1266 1249 1233 1247 1267 1288 1312 1332 1349 1361 1380 1400 1417 1426 1437 1445 1456 1469 1480 1490 1502 1515 1503 1483 1460 1437 1419 1401 1381 1362 1346 1334 1326 1312 1298 1287 1276 1261 1245 1230 1217 1209 1219 1239 1261 1283 1305 1325 1346 1371 1392 1409 1422 1429 1433 1435 1440 1425 1405 1391 1378 1362 1348 1353 1373 1392 1406 1412 1424 1442 1461 1476 1485 1480 1468 1454 1446 1448 1454 1462 1470 1481 1491 1503 1520 1539 1553 1567 1569
1211 1216 1225 1234 1241 1244 1248 1253 1253 1245 1236 1225 1210 1195 1188 1180 1176 1169 1160 1150 1155 1176 1201 1230 1256 1279 1302 1323 1346 1373 1393 1405 1411 1416 1415 1391 1364 1342 1318 1296 1276 1250 1224 1199 1177 1153 1134 1118 1099 1074 1046 1063 1089 1117 1147 1174 1199 1222 1243 1263 1279 1277 1265 1253 1235 1213 1188 1168 1145 1126 1108 1100 1097 1107 1122 1139 1151 1170 1191 1213 1231 1239 1220 1192 1168 1145 1128 1115 1105 1094 1085 1097 1111 1128 1145 1157 1169 1182 1194 1207 1220 1229 1250 1275 1298 1321 1346 1370 1393 1411 1425 1441 1457 1471 1478 1469 1456 1439 1425 1412 1397 1381 1364 1349 1338 1330 1321 1313 1304 1289 1274 1256 1243 1227 1238 1260 1281 1306 1332 1353 1371 1390 1401 1420 1432 1436 1445 1459 1472 1483 1493 1505 1516 1510 1485 1466 1445 1425 1406 1389 1371 1355 1342 1333 1319 1303 1290 1277 1262 1247 1233 1216 1202 1209 1229 1256 1284 1306 1325 1346 1370 1391 1403 1412 1419 1424 1427 1429 1423 1410 1399 1386 1368 1351 1352 1372 1390 1398 1407 1418 1436 1447 1460 1464 1456 1444 1433 1432 1436 1439 1448 1459 1472 1486 1499 1513 1517 1530 1552 1566
1200 1205 1214 1223 1229 1233 1238 1244 1245 1239 1229 1217 1200 1183 1167 1161 1153 1144 1133 1142 1166 1189 1210 1237 1262 1285 1306 1327 1348 1367 1375 1377 1383 1390 1394 1392 1364 1339 1315 1291 1271 1249 1226 1203 1180 1161 1145 1128 1105 1076 1049 1057 1085 1114 1143 1169 1195 1216 1236 1258 1276 1270 1257 1244 1230 1211 1186 1164 1144 1124 1106 1092 1094 1107 1121 1136 1149 1165 1182 1201 1218 1228 1217 1194 1169 1147 1124 1106 1095 1084 1084 1099 1116 1132 1149 1164 1174 1183 1197 1213 1227 1244 1260 1276 1299 1323 1347 1370 1393 1411 1426 1440 1458 1473 1481 1473 1459 1443 1428 1418 1405 1390 1372 1352 1335 1320 1308 1296 1289 1278 1264 1248 1234 1220 1238 1257 1280 1305 1329 1355 1377 1395 1408 1419 1435 1444 1448 1459 1470 1481 1492 1505 1517 1516 1496 1474 1451 1432 1413 1395 1377 1361 1346 1338 1325 1308 1295 1281 1271 1256 1238 1219 1204 1205 1223 1247 1278 1305 1327 1348 1370 1386 1399 1408 1407 1411 1417 1422 1425 1418 1407 1390 1371 1354 1351 1370 1382 1394 1407 1417 1428 1440 1452 1455 1440 1427 1418 1421 1425 1429 1437 1449 1465 1479 1488 1494 1500 1516 1536 1546
1195 1199 1206 1213 1219 1224 1231 1238 1239 1232 1222 1211 1193 1177 1160 1143 1133 1123 1132 1153 1172 1191 1209 1232 1256 1277 1297 1318 1342 1354 1351 1349 1352 1360 1367 1373 1365 1342 1317 1295 1275 1256 1235 1213 1191 1170 1152 1129 1102 1073 1044 1055 1082 1109 1136 1161 1187 1209 1229 1251 1270 1262 1248 1234 1220 1209 1186 1164 1144 1124 1107 1094 1093 1103 1115 1127 1137 1152 1168 1186 1202 1214 1209 1190 1171 1153 1127 1107 1089 1075 1087 1103 1119 1135 1152 1168 1181 1190 1202 1222 1237 1254 1275 1289 1305 1325 1346 1369 1391 1410 1428 1446 1465 1480 1491 1479 1467 1452 1440 1430 1417 1402 1386 1367 1349 1329 1306 1282 1270 1261 1253 1240 1226 1218 1238 1258 1281 1306 1329 1353 1376 1396 1412 1425 1434 1446 1456 1461 1466 1476 1489 1502 1514 1516 1499 1478 1456 1434 1416 1399 1381 1363 1348 1337 1326 1311 1301 1292 1280 1265 1243 1223 1208 1205 1219 1237 1262 1300 1326 1346 1364 1381 1397 1399 1399 1401 1410 1417 1421 1425 1412 1393 1374 1358 1351 1359 1370 1390 1402 1410 1420 1431 1441 1435 1422 1410 1406 1408 1412 1421 1430 1442 1460 1468 1473 1478 1491 1507 1521 1527
1189 1193 1199 1206 1213 1218 1224 1233 1240 1235 1226 1213 1194 1174 1158 1139 1118 1122 1141 1152 1166 1184 1202 1223 1244 1265 1286 1311 1337 1331 1323 1322 1325 1332 1341 1358 1371 1351 1327 1305 1285 1265 1243 1221 1196 1173 1153 1124 1094 1071 1045 1047 1074 1102 1128 1152 1178 1203 1223 1243 1260 1259 1242 1226 1210 1197 1183 1165 1146 1127 1109 1095 1088 1097 1106 1115 1125 1138 1153 1169 1185 1199 1199 1182 1166 1149 1126 1106 1091 1077 1082 1101 1119 1137 1152 1165 1182 1196 1209 1225 1246 1264 1279 1298 1316 1336 1356 1374 1392 1411 1432 1452 1469 1484 1491 1485 1475 1463 1453 1441 1429 1415 1400 1381 1363 1343 1314 1287 1263 1244 1240 1233 1220 1219 1238 1259 1283 1308 1332 1354 1373 1393 1413 1430 1440 1445 1457 1465 1470 1477 1488 1503 1514 1505 1488 1472 1452 1433 1415 1400 1384 1368 1355 1342 1328 1318 1309 1299 1286 1272 1245 1224 1210 1204 1213 1225 1243 1282 1324 1343 1358 1371 1383 1387 1392 1396 1404 1410 1414 1425 1418 1400 1384 1368 1350 1345 1361 1378 1393 1403 1411 1421 1428 1420 1405 1393 1392 1393 1397 1410 1418 1433 1451 1458 1461 1472 1489 1499 1504 1515
1187 1189 1195 1201 1206 1212 1218 1228 1243 1234 1222 1207 1187 1169 1152 1132 1112 1121 1131 1143 1160 1177 1195 1214 1233 1252 1276 1304 1312 1305 1296 1296 1298 1306 1321 1345 1364 1360 1337 1315 1294 1271 1247 1221 1197 1172 1146 1121 1097 1073 1046 1043 1070 1097 1121 1141 1165 1190 1213 1233 1250 1254 1239 1219 1202 1188 1175 1162 1147 1129 1112 1097 1088 1088 1095 1103 1113 1125 1137 1152 1169 1184 1182 1171 1160 1141 1118 1098 1084 1075 1073 1093 1113 1130 1147 1160 1177 1195 1212 1233 1250 1276 1291 1302 1320 1346 1371 1389 1405 1421 1438 1454 1471 1485 1486 1480 1471 1463 1456 1445 1436 1427 1409 1391 1374 1355 1329 1299 1272 1248 1227 1227 1217 1221 1238 1258 1284 1310 1335 1353 1369 1388 1409 1428 1439 1446 1456 1469 1477 1485 1497 1512 1515 1498 1482 1467 1451 1431 1413 1398 1384 1372 1359 1346 1335 1328 1318 1304 1292 1276 1245 1222 1207 1198 1205 1216 1230 1257 1314 1337 1349 1360 1366 1375 1381 1384 1393 1401 1407 1422 1425 1411 1397 1380 1356 1338 1353 1369 1383 1395 1404 1411 1419 1407 1390 1376 1376 1381 1386 1398 1416 1431 1448 1453 1460 1472 1488 1484 1495 1506
1186 1189 1196 1201 1205 1210 1213 1219 1228 1227 1215 1199 1180 1162 1143 1124 1107 1108 1119 1135 1153 1171 1188 1206 1228 1247 1268 1286 1285 1279 1269 1270 1275 1284 1308 1332 1354 1363 1343 1320 1296 1271 1248 1222 1195 1170 1150 1129 1102 1076 1049 1039 1064 1088 1107 1128 1151 1176 1199 1218 1237 1248 1234 1213 1192 1178 1164 1152 1141 1127 1114 1101 1091 1082 1082 1089 1100 1113 1124 1136 1151 1165 1167 1157 1149 1133 1114 1094 1078 1071 1076 1094 1111 1124 1137 1152 1169 1188 1209 1231 1253 1275 1298 1315 1330 1351 1385 1403 1421 1436 1450 1465 1476 1482 1478 1468 1457 1449 1443 1436 1431 1427 1413 1399 1383 1365 1342 1315 1284 1258 1236 1217 1212 1223 1240 1259 1284 1310 1330 1349 1368 1384 1403 1419 1431 1443 1455 1469 1482 1493 1506 1521 1512 1493 1477 1463 1446 1429 1413 1398 1384 1372 1361 1349 1340 1333 1322 1309 1297 1279 1243 1219 1201 1187 1194 1207 1220 1240 1281 1313 1334 1346 1353 1361 1367 1374 1385 1395 1408 1420 1429 1422 1412 1391 1363 1339 1345 1359 1372 1384 1393 1400 1408 1398 1378 1365 1367 1377 1382 1389 1408 1428 1443 1457 1468 1480 1479 1476 1486 1500
1177 1179 1188 1195 1201 1207 1212 1220 1224 1221 1209 1193 1175 1158 1138 1120 1103 1095 1111 1128 1145 1163 1180 1199 1221 1239 1257 1268 1260 1254 1247 1250 1256 1273 1298 1319 1341 1355 1344 1322 1297 1270 1245 1220 1197 1177 1158 1134 1108 1079 1051 1037 1058 1080 1091 1111 1136 1161 1185 1205 1224 1235 1225 1206 1185 1165 1150 1139 1131 1121 1110 1101 1091 1078 1069 1075 1086 1099 1110 1123 1139 1152 1153 1144 1135 1122 1106 1092 1079 1067 1079 1095 1111 1124 1135 1146 1160 1179 1202 1223 1242 1263 1286 1308 1327 1353 1380 1404 1425 1438 1458 1471 1477 1474 1465 1456 1444 1434 1426 1421 1419 1416 1409 1402 1392 1370 1349 1323 1296 1269 1243 1222 1204 1224 1242 1264 1285 1308 1324 1343 1364 1383 1396 1408 1421 1437 1453 1466 1481 1496 1514 1525 1509 1491 1476 1460 1444 1428 1413 1400 1386 1372 1360 1348 1339 1330 1321 1312 1302 1277 1236 1213 1194 1179 1184 1196 1209 1217 1234 1257 1296 1327 1341 1348 1355 1364 1377 1393 1408 1415 1422 1430 1430 1411 1386 1362 1339 1348 1356 1367 1378 1385 1394 1387 1366 1353 1359 1368 1373 1381 1398 1420 1441 1460 1478 1483 1475 1469 1479 1495
1172 1177 1183 1191 1199 1204 1210 1220 1226 1220 1206 1192 1179 1162 1143 1123 1099 1085 1101 1119 1135 1153 1170 1188 1207 1227 1246 1245 1237 1231 1227 1230 1240 1259 1283 1303 1325 1344 1343 1322 1297 1271 1247 1225 1204 1183 1158 1134 1110 1083 1056 1034 1050 1067 1075 1097 1120 1145 1170 1192 1210 1216 1207 1195 1179 1155 1137 1126 1118 1111 1104 1095 1086 1075 1064 1061 1071 1088 1103 1119 1136 1152 1146 1132 1122 1109 1098 1087 1075 1068 1083 1095 1109 1123 1136 1147 1157 1175 1197 1219 1237 1257 1277 1298 1320 1348 1378 1398 1412 1429 1450 1460 1466 1461 1452 1444 1435 1424 1416 1410 1407 1403 1396 1390 1383 1370 1347 1325 1300 1275 1246 1223 1204 1219 1244 1268 1289 1304 1321 1339 1360 1377 1392 1402 1414 1429 1444 1459 1476 1496 1514 1522 1509 1491 1475 1460 1445 1429 1413 1400 1387 1373 1360 1348 1338 1329 1320 1313 1303 1268 1227 1204 1187 1174 1176 1187 1193 1200 1210 1220 1233 1267 1308 1331 1343 1352 1366 1388 1397 1406 1415 1429 1440 1436 1415 1390 1362 1336 1340 1349 1360 1370 1377 1376 1354 1342 1347 1354 1361 1378 1397 1420 1440 1458 1474 1480 1469 1467 1474 1483
1170 1177 1184 1190 1197 1202 1209 1218 1224 1220 1208 1196 1183 1165 1143 1120 1096 1078 1089 1107 1125 1144 1160 1174 1191 1209 1219 1219 1213 1207 1205 1208 1227 1249 1273 1294 1312 1334 1339 1322 1298 1277 1256 1233 1209 1181 1156 1129 1105 1080 1055 1037 1039 1052 1066 1087 1107 1130 1155 1177 1194 1197 1187 1176 1165 1151 1130 1116 1104 1098 1093 1086 1077 1066 1053 1056 1070 1088 1103 1119 1136 1148 1142 1127 1114 1100 1091 1083 1071 1072 1085 1095 1106 1122 1135 1147 1160 1173 1193 1213 1232 1251 1270 1292 1319 1346 1365 1382 1399 1419 1435 1446 1452 1447 1439 1431 1423 1413 1406 1400 1395 1388 1383 1375 1370 1365 1348 1326 1300 1275 1247 1217 1199 1215 1247 1273 1292 1305 1320 1339 1356 1371 1384 1398 1411 1423 1436 1451 1469 1489 1507 1518 1511 1491 1475 1460 1444 1428 1413 1398 1384 1372 1358 1348 1337 1327 1320 1313 1300 1255 1218 1194 1177 1166 1168 1172 1177 1181 1189 1195 1202 1216 1236 1270 1310 1335 1363 1381 1390 1398 1408 1423 1433 1447 1441 1416 1387 1354 1329 1334 1345 1355 1361 1361 1343 1330 1332 1337 1354 1373 1396 1418 1439 1455 1461 1466 1460 1460 1466 1470
1172 1180 1187 1193 1198 1204 1210 1219 1221 1215 1205 1195 1180 1161 1140 1118 1095 1073 1078 1096 1115 1134 1150 1163 1177 1188 1192 1195 1189 1185 1183 1197 1217 1243 1266 1288 1308 1329 1340 1329 1307 1286 1263 1236 1207 1178 1150 1122 1097 1072 1053 1038 1027 1037 1057 1079 1100 1122 1146 1168 1186 1183 1166 1156 1146 1138 1124 1110 1098 1090 1083 1076 1068 1057 1048 1058 1074 1090 1105 1119 1136 1142 1135 1121 1110 1097 1084 1074 1063 1071 1083 1094 1106 1121 1136 1150 1163 1178 1196 1215 1231 1249 1269 1289 1311 1331 1351 1370 1391 1409 1421 1433 1441 1433 1425 1418 1410 1401 1393 1387 1381 1373 1367 1360 1356 1355 1348 1327 1301 1272 1245 1211 1192 1212 1245 1272 1291 1308 1319 1337 1351 1363 1377 1390 1407 1421 1431 1446 1464 1479 1495 1506 1507 1489 1474 1458 1441 1424 1412 1399 1382 1369 1354 1346 1336 1326 1321 1314 1297 1244 1211 1185 1166 1154 1153 1157 1163 1166 1171 1177 1185 1196 1208 1220 1237 1287 1352 1370 1380 1388 1394 1406 1424 1443 1457 1438 1409 1375 1338 1319 1328 1339 1346 1349 1337 1318 1317 1331 1347 1366 1390 1413 1434 1445 1447 1451 1450 1451 1452 1448
1175 1182 1189 1195 1200 1205 1211 1215 1217 1212 1201 1189 1174 1157 1137 1115 1094 1071 1071 1086 1103 1122 1137 1149 1161 1167 1170 1173 1170 1165 1169 1189 1212 1233 1254 1276 1298 1317 1340 1331 1309 1287 1263 1235 1205 1177 1146 1118 1089 1068 1053 1043 1027 1026 1049 1072 1095 1119 1143 1164 1182 1178 1158 1140 1126 1117 1111 1103 1094 1085 1076 1066 1059 1052 1053 1064 1079 1094 1106 1120 1132 1135 1128 1116 1103 1091 1077 1063 1056 1069 1081 1094 1109 1124 1137 1151 1166 1180 1198 1216 1233 1248 1266 1285 1303 1321 1343 1362 1379 1395 1407 1421 1429 1417 1409 1403 1397 1389 1380 1374 1371 1363 1354 1349 1347 1348 1342 1326 1300 1271 1242 1211 1186 1209 1240 1267 1288 1310 1322 1338 1348 1359 1371 1386 1400 1416 1432 1448 1461 1472 1485 1496 1502 1487 1468 1452 1436 1420 1408 1396 1380 1364 1351 1345 1335 1327 1320 1312 1294 1244 1211 1188 1171 1156 1145 1146 1152 1154 1156 1162 1168 1179 1191 1203 1215 1239 1286 1342 1364 1374 1383 1396 1411 1431 1458 1460 1429 1396 1360 1322 1308 1317 1328 1334 1323 1305 1311 1327 1343 1363 1386 1406 1422 1429 1433 1440 1439 1440 1432 1430
1177 1183 1188 1194 1201 1208 1214 1218 1213 1205 1196 1183 1167 1151 1131 1110 1091 1070 1064 1078 1094 1111 1126 1138 1142 1147 1151 1154 1151 1145 1164 1185 1205 1225 1245 1265 1287 1306 1326 1327 1304 1281 1257 1230 1202 1174 1144 1115 1087 1066 1057 1050 1031 1022 1047 1073 1097 1121 1144 1164 1177 1170 1152 1133 1115 1099 1092 1089 1086 1078 1069 1062 1052 1046 1056 1068 1085 1100 1112 1123 1127 1123 1116 1110 1099 1083 1067 1052 1054 1068 1082 1095 1108 1125 1139 1152 1167 1181 1195 1214 1231 1247 1264 1282 1298 1316 1333 1347 1361 1378 1396 1412 1416 1405 1395 1388 1382 1375 1369 1364 1360 1353 1345 1340 1337 1338 1336 1322 1300 1271 1240 1212 1188 1209 1239 1267 1291 1312 1327 1341 1352 1359 1371 1388 1403 1415 1433 1449 1455 1466 1477 1486 1495 1486 1463 1444 1429 1412 1399 1389 1375 1360 1347 1341 1333 1326 1321 1316 1305 1261 1220 1198 1181 1164 1152 1144 1136 1138 1141 1146 1152 1161 1175 1189 1206 1220 1230 1253 1299 1342 1370 1384 1400 1420 1449 1474 1452 1420 1385 1345 1307 1295 1304 1313 1310 1291 1302 1322 1341 1360 1377 1386 1400 1408 1410 1418 1421 1424 1417 1413
1181 1186 1189 1194 1202 1209 1211 1213 1208 1198 1189 1177 1160 1145 1127 1107 1089 1069 1058 1071 1087 1101 1116 1126 1125 1127 1132 1135 1132 1141 1160 1182 1201 1222 1241 1260 1282 1302 1319 1321 1301 1276 1252 1226 1200 1171 1142 1112 1086 1070 1064 1055 1034 1023 1045 1074 1098 1122 1144 1165 1174 1159 1141 1126 1110 1093 1075 1070 1070 1067 1060 1051 1041 1048 1060 1073 1091 1106 1114 1121 1118 1111 1102 1096 1089 1075 1057 1044 1054 1068 1083 1095 1106 1123 1140 1154 1169 1183 1196 1213 1229 1245 1259 1275 1290 1305 1318 1331 1349 1367 1384 1403 1406 1397 1386 1377 1370 1364 1359 1355 1349 1342 1336 1331 1326 1326 1325 1316 1298 1270 1238 1206 1188 1211 1242 1270 1296 1316 1328 1340 1356 1365 1376 1393 1408 1420 1432 1443 1447 1456 1467 1477 1489 1485 1462 1442 1424 1409 1396 1383 1370 1354 1343 1336 1332 1330 1327 1324 1317 1287 1234 1209 1191 1176 1164 1152 1142 1133 1127 1131 1137 1146 1160 1175 1190 1200 1204 1213 1227 1268 1345 1368 1386 1409 1437 1474 1477 1444 1408 1369 1332 1296 1277 1285 1289 1275 1294 1317 1333 1344 1352 1361 1376 1386 1387 1393 1395 1401 1398 1395
1182 1188 1192 1198 1205 1212 1213 1210 1205 1194 1185 1173 1157 1142 1124 1104 1086 1066 1050 1061 1076 1089 1103 1115 1109 1108 1112 1117 1122 1139 1159 1177 1197 1218 1238 1257 1278 1298 1317 1320 1298 1273 1248 1223 1197 1167 1140 1113 1093 1079 1074 1063 1039 1021 1042 1072 1099 1122 1142 1162 1165 1149 1131 1114 1103 1090 1072 1057 1051 1053 1046 1038 1037 1052 1066 1079 1095 1105 1105 1105 1102 1096 1089 1083 1078 1064 1048 1047 1055 1069 1083 1097 1108 1126 1142 1157 1172 1185 1199 1211 1224 1239 1250 1264 1278 1291 1304 1320 1342 1358 1377 1397 1398 1389 1381 1372 1364 1357 1352 1347 1340 1334 1326 1322 1318 1315 1313 1305 1296 1270 1235 1200 1184 1211 1243 1273 1300 1315 1326 1337 1353 1370 1379 1396 1402 1413 1424 1431 1435 1446 1456 1468 1482 1486 1465 1444 1426 1409 1394 1380 1365 1350 1341 1337 1335 1335 1334 1332 1328 1315 1274 1228 1203 1189 1178 1164 1153 1144 1137 1127 1123 1134 1147 1159 1169 1175 1178 1186 1200 1216 1265 1348 1373 1395 1428 1462 1492 1470 1432 1393 1356 1320 1284 1248 1261 1257 1282 1300 1313 1322 1325 1337 1356 1362 1363 1370 1370 1376 1373 1374
1179 1188 1194 1202 1210 1214 1213 1208 1203 1191 1181 1170 1155 1139 1119 1098 1079 1061 1044 1050 1065 1078 1089 1095 1092 1087 1093 1105 1124 1140 1156 1172 1192 1213 1233 1253 1273 1290 1309 1314 1294 1270 1245 1220 1192 1164 1142 1123 1103 1093 1088 1071 1046 1021 1045 1073 1100 1120 1138 1153 1156 1141 1123 1106 1091 1082 1071 1056 1042 1034 1031 1027 1040 1055 1070 1083 1092 1092 1087 1084 1083 1079 1073 1066 1065 1056 1045 1047 1057 1069 1081 1096 1111 1125 1141 1157 1168 1178 1188 1202 1212 1226 1237 1252 1270 1283 1298 1316 1336 1353 1372 1391 1389 1381 1375 1368 1361 1354 1346 1339 1332 1325 1315 1311 1307 1304 1302 1294 1288 1267 1234 1201 1179 1207 1241 1271 1294 1309 1321 1334 1349 1357 1372 1384 1387 1395 1407 1412 1421 1435 1447 1460 1479 1489 1469 1449 1430 1412 1393 1377 1361 1347 1343 1341 1341 1341 1340 1340 1339 1333 1316 1270 1226 1207 1192 1177 1164 1155 1147 1136 1126 1125 1129 1137 1144 1149 1155 1166 1181 1196 1217 1316 1367 1389 1416 1447 1480 1493 1458 1420 1382 1344 1309 1273 1208 1219 1260 1281 1294 1299 1304 1317 1330 1336 1340 1348 1348 1353 1350 1353
1176 1187 1195 1204 1208 1213 1209 1201 1195 1184 1174 1165 1151 1134 1114 1093 1073 1054 1040 1041 1057 1069 1075 1077 1074 1072 1088 1109 1128 1141 1156 1170 1190 1211 1233 1254 1271 1288 1304 1313 1292 1268 1244 1219 1194 1171 1152 1138 1118 1110 1102 1078 1050 1029 1048 1074 1099 1117 1133 1147 1151 1135 1118 1100 1084 1068 1059 1049 1042 1030 1020 1028 1040 1057 1073 1076 1079 1078 1072 1066 1060 1059 1056 1051 1053 1048 1054 1054 1052 1061 1073 1089 1103 1117 1131 1146 1156 1164 1174 1186 1200 1215 1231 1250 1268 1284 1299 1315 1333 1349 1367 1384 1380 1373 1367 1363 1358 1351 1341 1332 1323 1314 1304 1299 1297 1292 1289 1280 1273 1261 1236 1206 1181 1204 1236 1269 1288 1304 1312 1326 1333 1337 1348 1364 1372 1380 1387 1395 1408 1422 1438 1454 1478 1491 1472 1453 1435 1415 1394 1377 1361 1349 1346 1347 1348 1347 1346 1348 1348 1345 1340 1322 1266 1219 1199 1182 1175 1167 1158 1147 1138 1129 1117 1114 1118 1123 1133 1149 1165 1182 1200 1242 1348 1378 1404 1433 1464 1494 1479 1445 1408 1368 1333 1300 1266 1201 1201 1249 1269 1278 1285 1297 1308 1310 1314 1323 1325 1330 1332 1340
1177 1186 1194 1195 1197 1200 1202 1196 1191 1181 1170 1162 1148 1130 1110 1090 1070 1052 1037 1033 1048 1059 1061 1061 1059 1067 1088 1109 1127 1143 1156 1169 1186 1209 1230 1248 1265 1279 1293 1303 1300 1275 1251 1228 1205 1181 1164 1148 1133 1125 1111 1081 1050 1027 1048 1074 1097 1113 1129 1142 1142 1130 1111 1096 1079 1062 1044 1036 1031 1026 1020 1027 1040 1055 1063 1062 1064 1061 1056 1048 1041 1042 1042 1043 1056 1062 1062 1066 1064 1063 1066 1080 1094 1107 1120 1134 1147 1156 1169 1182 1196 1212 1232 1253 1270 1284 1298 1313 1329 1345 1363 1379 1377 1367 1359 1355 1352 1345 1335 1324 1313 1304 1296 1292 1288 1279 1273 1265 1259 1250 1241 1215 1185 1199 1227 1252 1274 1290 1300 1305 1308 1312 1329 1346 1352 1360 1369 1380 1394 1411 1428 1448 1473 1487 1472 1456 1438 1416 1396 1375 1363 1352 1351 1353 1355 1354 1354 1357 1358 1357 1352 1342 1307 1230 1207 1196 1189 1181 1173 1164 1156 1149 1137 1124 1115 1107 1114 1132 1151 1168 1187 1211 1316 1369 1392 1424 1453 1483 1496 1463 1429 1391 1355 1323 1292 1260 1197 1181 1222 1256 1267 1279 1290 1290 1289 1294 1297 1305 1309 1333
1178 1183 1182 1181 1182 1185 1187 1187 1189 1182 1170 1160 1144 1128 1110 1090 1071 1055 1039 1025 1037 1049 1045 1047 1048 1067 1088 1108 1128 1143 1154 1167 1184 1205 1223 1235 1248 1259 1271 1291 1302 1285 1262 1241 1218 1194 1175 1159 1148 1134 1109 1077 1047 1026 1046 1072 1094 1108 1125 1140 1136 1120 1101 1086 1071 1055 1039 1022 1016 1011 1020 1028 1037 1050 1051 1048 1047 1042 1039 1033 1029 1036 1042 1049 1062 1072 1076 1077 1079 1078 1080 1081 1093 1106 1118 1133 1147 1158 1170 1182 1196 1213 1234 1254 1270 1283 1296 1313 1328 1343 1360 1373 1377 1363 1353 1346 1341 1335 1326 1314 1303 1294 1288 1281 1274 1263 1258 1254 1247 1238 1231 1214 1189 1186 1207 1226 1246 1264 1274 1279 1282 1291 1305 1323 1332 1344 1355 1365 1382 1404 1425 1448 1473 1489 1476 1460 1439 1418 1396 1377 1366 1356 1357 1360 1360 1358 1364 1367 1368 1364 1357 1348 1328 1258 1223 1211 1203 1196 1188 1181 1174 1166 1152 1137 1127 1115 1102 1114 1134 1157 1175 1193 1248 1355 1391 1414 1446 1480 1502 1478 1444 1409 1376 1344 1314 1286 1257 1188 1164 1198 1239 1261 1271 1273 1270 1268 1271 1280 1303 1329
1172 1173 1167 1165 1166 1168 1170 1172 1175 1172 1164 1155 1144 1130 1116 1097 1078 1061 1041 1022 1026 1026 1032 1041 1049 1068 1089 1106 1126 1143 1155 1170 1185 1196 1206 1217 1227 1238 1257 1280 1301 1294 1276 1256 1234 1211 1188 1175 1163 1137 1105 1074 1043 1019 1042 1068 1085 1104 1123 1133 1126 1107 1089 1073 1057 1043 1030 1017 1009 1017 1026 1024 1030 1035 1033 1031 1029 1025 1024 1030 1039 1049 1056 1063 1069 1078 1089 1091 1094 1095 1098 1100 1103 1110 1122 1134 1146 1158 1171 1185 1200 1219 1236 1253 1270 1284 1298 1315 1330 1343 1356 1364 1365 1363 1349 1337 1331 1326 1316 1304 1293 1285 1278 1269 1259 1248 1246 1243 1235 1221 1214 1201 1185 1169 1184 1201 1217 1230 1243 1250 1260 1272 1286 1301 1313 1328 1341 1356 1377 1402 1426 1452 1477 1496 1484 1465 1440 1420 1400 1383 1372 1362 1363 1364 1366 1366 1371 1373 1370 1365 1358 1351 1343 1312 1259 1232 1223 1219 1205 1195 1186 1175 1160 1145 1132 1118 1104 1098 1112 1135 1158 1182 1215 1344 1378 1405 1436 1468 1488 1484 1457 1427 1397 1365 1338 1309 1280 1245 1163 1141 1173 1230 1251 1251 1248 1245 1248 1278 1307 1329
1166 1159 1153 1150 1150 1151 1154 1155 1156 1159 1161 1152 1140 1128 1116 1099 1080 1063 1043 1021 1013 1016 1034 1049 1060 1073 1091 1111 1130 1146 1160 1173 1171 1177 1187 1199 1209 1226 1247 1269 1293 1301 1286 1267 1248 1224 1202 1178 1152 1124 1100 1070 1038 1017 1036 1058 1076 1099 1119 1126 1115 1094 1073 1057 1041 1028 1017 1008 1005 1011 1012 1012 1013 1016 1015 1015 1021 1023 1032 1044 1054 1065 1073 1079 1082 1087 1094 1105 1110 1112 1116 1119 1122 1124 1130 1136 1146 1160 1175 1191 1208 1226 1242 1256 1272 1287 1302 1319 1333 1344 1350 1352 1349 1348 1344 1334 1321 1314 1305 1295 1283 1274 1266 1255 1244 1235 1230 1225 1218 1204 1197 1188 1173 1166 1186 1205 1217 1226 1237 1247 1255 1268 1280 1293 1307 1323 1339 1356 1379 1405 1430 1456 1481 1500 1489 1465 1443 1425 1404 1391 1378 1370 1369 1368 1370 1375 1377 1373 1366 1362 1359 1357 1353 1348 1325 1287 1267 1246 1215 1200 1194 1186 1173 1155 1141 1126 1109 1093 1093 1114 1139 1169 1194 1254 1353 1386 1419 1449 1461 1464 1463 1446 1417 1387 1358 1330 1297 1267 1216 1134 1127 1171 1220 1221 1210 1203 1248 1277 1304 1325
1156 1148 1140 1135 1135 1138 1139 1141 1142 1146 1151 1149 1142 1128 1115 1100 1081 1062 1042 1020 1007 1020 1040 1060 1075 1085 1102 1120 1137 1151 1162 1159 1154 1156 1165 1178 1198 1219 1240 1260 1284 1303 1289 1269 1246 1220 1192 1166 1137 1109 1082 1057 1031 1011 1029 1046 1069 1095 1111 1112 1102 1080 1060 1041 1025 1013 1003 1002 1010 1012 1011 1011 1009 1012 1016 1023 1031 1037 1048 1059 1071 1082 1090 1094 1095 1098 1106 1113 1122 1128 1132 1138 1141 1141 1145 1150 1157 1167 1178 1195 1212 1228 1244 1258 1272 1286 1302 1320 1334 1343 1344 1339 1336 1336 1334 1328 1321 1303 1291 1282 1269 1260 1252 1241 1231 1221 1212 1206 1200 1188 1178 1172 1158 1167 1189 1213 1237 1243 1251 1260 1266 1278 1294 1305 1314 1327 1342 1361 1385 1409 1435 1463 1489 1507 1493 1469 1449 1429 1412 1397 1383 1373 1371 1370 1371 1377 1375 1369 1365 1363 1365 1364 1363 1362 1355 1337 1303 1259 1223 1205 1196 1187 1176 1162 1148 1134 1117 1098 1080 1099 1123 1152 1180 1210 1333 1374 1404 1424 1431 1435 1441 1445 1433 1407 1376 1345 1313 1279 1243 1178 1121 1126 1155 1160 1152 1197 1250 1278 1304 1329
1146 1136 1128 1122 1123 1125 1126 1130 1133 1136 1141 1149 1145 1131 1118 1103 1084 1064 1044 1020 1008 1021 1039 1060 1078 1093 1109 1126 1140 1143 1145 1141 1136 1138 1145 1163 1188 1212 1234 1254 1276 1294 1283 1260 1235 1209 1181 1153 1126 1095 1065 1039 1018 1004 1020 1044 1070 1093 1099 1097 1085 1065 1044 1025 1010 999 1007 1016 1024 1027 1028 1027 1026 1028 1033 1040 1048 1054 1063 1076 1087 1098 1105 1110 1110 1109 1118 1125 1130 1138 1147 1153 1157 1160 1164 1168 1174 1183 1194 1208 1219 1231 1250 1263 1276 1290 1306 1321 1335 1343 1334 1326 1322 1321 1320 1316 1311 1295 1281 1268 1255 1244 1235 1227 1217 1207 1197 1189 1184 1172 1158 1154 1150 1168 1191 1213 1237 1257 1269 1278 1284 1291 1302 1314 1329 1340 1348 1369 1387 1412 1439 1468 1493 1509 1496 1472 1452 1436 1420 1403 1388 1377 1374 1374 1372 1371 1370 1366 1364 1367 1369 1367 1366 1365 1362 1353 1331 1289 1244 1221 1208 1195 1183 1168 1154 1141 1122 1104 1084 1087 1112 1141 1171 1197 1271 1358 1382 1393 1400 1406 1412 1419 1429 1419 1387 1354 1333 1292 1260 1226 1150 1110 1115 1124 1136 1206 1254 1277 1303 1330
1137 1126 1117 1112 1111 1112 1112 1116 1123 1127 1132 1139 1143 1131 1117 1103 1084 1064 1043 1021 1002 1016 1032 1051 1072 1090 1107 1121 1125 1124 1124 1119 1118 1124 1137 1155 1179 1204 1227 1248 1273 1291 1277 1251 1225 1198 1170 1142 1114 1084 1057 1039 1028 1015 1011 1042 1068 1078 1080 1079 1067 1047 1028 1009 995 1005 1018 1030 1038 1044 1046 1047 1047 1049 1053 1060 1067 1073 1082 1092 1102 1113 1122 1127 1128 1125 1131 1138 1144 1150 1157 1165 1172 1179 1185 1190 1199 1205 1213 1225 1236 1249 1265 1280 1293 1301 1310 1322 1331 1339 1331 1317 1308 1306 1304 1300 1295 1287 1275 1264 1250 1236 1221 1212 1202 1192 1183 1173 1169 1161 1146 1151 1160 1177 1194 1213 1235 1254 1272 1289 1304 1312 1321 1329 1339 1354 1367 1384 1402 1419 1445 1473 1488 1494 1492 1472 1458 1444 1427 1411 1398 1386 1379 1378 1375 1370 1369 1365 1364 1369 1368 1366 1363 1361 1362 1360 1352 1330 1279 1236 1214 1200 1188 1172 1158 1145 1127 1108 1089 1080 1105 1135 1166 1199 1227 1305 1351 1363 1372 1378 1384 1390 1400 1411 1399 1369 1350 1312 1282 1254 1193 1123 1094 1104 1136 1204 1255 1278 1302 1328
1130 1118 1108 1101 1096 1096 1097 1103 1111 1116 1120 1127 1137 1129 1114 1100 1083 1063 1044 1022 1007 1016 1030 1047 1065 1083 1099 1108 1107 1104 1106 1102 1105 1118 1137 1153 1175 1197 1221 1244 1271 1288 1273 1246 1220 1194 1169 1145 1120 1094 1067 1058 1045 1024 1010 1038 1057 1058 1059 1062 1047 1027 1010 993 999 1015 1029 1040 1050 1058 1064 1066 1066 1070 1074 1081 1089 1096 1103 1111 1119 1128 1140 1148 1150 1145 1147 1153 1159 1164 1170 1178 1187 1195 1204 1211 1220 1228 1231 1242 1256 1269 1279 1286 1292 1296 1301 1309 1316 1319 1321 1315 1302 1293 1290 1283 1277 1271 1264 1258 1249 1236 1220 1206 1191 1177 1167 1158 1154 1149 1143 1159 1176 1193 1208 1225 1241 1256 1273 1289 1307 1325 1340 1348 1356 1369 1385 1401 1417 1436 1456 1477 1478 1478 1476 1475 1464 1450 1434 1420 1409 1398 1388 1384 1382 1376 1372 1368 1365 1367 1366 1365 1361 1359 1361 1363 1359 1336 1282 1237 1216 1202 1190 1174 1161 1146 1127 1111 1093 1074 1099 1130 1157 1188 1202 1218 1290 1334 1344 1349 1354 1360 1371 1387 1396 1377 1353 1328 1299 1270 1228 1143 1106 1103 1134 1180 1238 1266 1291 1314
1124 1110 1096 1087 1082 1081 1084 1091 1098 1103 1107 1119 1132 1132 1115 1100 1081 1062 1044 1024 1007 1014 1028 1044 1060 1077 1090 1094 1089 1086 1089 1088 1098 1115 1134 1150 1169 1190 1216 1240 1266 1288 1278 1252 1226 1203 1180 1158 1134 1106 1087 1075 1049 1021 1010 1028 1040 1040 1041 1043 1028 1009 993 993 1009 1025 1040 1051 1060 1069 1078 1082 1084 1090 1097 1101 1110 1120 1126 1131 1137 1147 1158 1167 1166 1162 1160 1166 1172 1178 1184 1191 1201 1210 1220 1230 1241 1249 1251 1258 1271 1276 1271 1268 1272 1277 1282 1289 1297 1302 1305 1305 1302 1290 1275 1264 1258 1253 1248 1245 1240 1233 1217 1200 1185 1169 1153 1141 1136 1134 1149 1166 1186 1203 1220 1237 1253 1266 1279 1295 1310 1328 1346 1363 1374 1384 1397 1418 1435 1452 1461 1461 1461 1460 1461 1462 1462 1453 1443 1431 1420 1408 1394 1390 1385 1380 1373 1374 1365 1364 1364 1362 1357 1356 1359 1359 1353 1321 1258 1225 1212 1202 1190 1177 1164 1145 1129 1117 1099 1076 1089 1120 1142 1170 1182 1193 1214 1262 1309 1320 1324 1332 1343 1358 1384 1373 1348 1324 1298 1269 1227 1145 1109 1097 1120 1145 1208 1251 1276 1299
1113 1098 1084 1074 1069 1067 1071 1078 1084 1089 1098 1113 1130 1131 1118 1100 1080 1060 1041 1022 1003 1009 1024 1039 1055 1071 1079 1079 1071 1071 1071 1080 1098 1115 1131 1147 1164 1185 1210 1237 1261 1281 1287 1262 1237 1214 1195 1174 1148 1118 1101 1073 1042 1017 1000 1013 1022 1023 1027 1026 1013 997 988 1006 1022 1035 1047 1058 1069 1078 1088 1098 1105 1111 1119 1125 1134 1143 1148 1152 1157 1166 1177 1183 1182 1178 1174 1176 1184 1191 1198 1206 1214 1225 1237 1247 1256 1265 1270 1265 1265 1260 1253 1248 1251 1255 1261 1268 1276 1283 1287 1291 1297 1287 1271 1255 1243 1237 1232 1228 1221 1212 1198 1183 1170 1155 1140 1129 1136 1147 1159 1173 1192 1211 1232 1245 1262 1276 1289 1301 1318 1335 1354 1372 1390 1407 1416 1429 1446 1449 1444 1440 1439 1440 1438 1442 1445 1450 1451 1441 1430 1415 1399 1390 1381 1375 1371 1365 1361 1357 1357 1353 1347 1345 1345 1343 1327 1276 1228 1210 1200 1190 1178 1163 1149 1134 1125 1115 1097 1072 1076 1103 1126 1149 1162 1178 1187 1197 1221 1281 1301 1308 1318 1336 1365 1373 1351 1324 1295 1263 1208 1139 1109 1087 1101 1129 1166 1230 1261 1289
1095 1082 1072 1064 1058 1056 1058 1064 1071 1077 1091 1106 1123 1129 1117 1102 1082 1060 1041 1021 1002 1005 1021 1036 1052 1061 1066 1065 1060 1057 1061 1080 1098 1116 1133 1149 1164 1187 1209 1233 1257 1280 1291 1274 1249 1225 1209 1186 1158 1132 1104 1070 1042 1023 1013 998 1005 1005 1013 1012 1003 990 1001 1018 1034 1047 1056 1064 1075 1088 1099 1113 1123 1132 1143 1153 1163 1170 1175 1179 1182 1186 1193 1199 1198 1194 1190 1190 1197 1205 1213 1222 1230 1242 1253 1261 1265 1265 1260 1250 1237 1232 1232 1230 1230 1233 1238 1244 1252 1260 1266 1277 1289 1284 1268 1252 1237 1222 1215 1208 1201 1193 1178 1166 1155 1140 1126 1130 1144 1160 1174 1186 1199 1215 1232 1249 1266 1284 1302 1315 1325 1344 1363 1380 1401 1415 1421 1426 1431 1428 1421 1415 1414 1413 1414 1418 1424 1441 1451 1450 1436 1416 1397 1382 1373 1365 1359 1353 1349 1347 1346 1344 1337 1332 1327 1313 1271 1225 1204 1192 1184 1176 1163 1149 1135 1122 1111 1103 1088 1069 1067 1086 1109 1129 1141 1160 1167 1174 1182 1203 1254 1285 1297 1320 1342 1359 1353 1327 1297 1266 1220 1147 1116 1088 1096 1120 1156 1216 1245 1255
1075 1065 1060 1056 1048 1043 1043 1047 1056 1068 1080 1097 1112 1123 1118 1105 1086 1064 1043 1021 1000 998 1016 1031 1043 1050 1054 1054 1048 1045 1063 1082 1100 1121 1139 1156 1173 1190 1209 1225 1249 1273 1292 1286 1263 1241 1218 1194 1165 1138 1109 1078 1056 1044 1024 1002 1008 996 998 1001 999 997 1010 1025 1039 1052 1064 1071 1080 1091 1105 1122 1135 1145 1162 1176 1186 1197 1204 1209 1209 1210 1212 1213 1214 1210 1207 1206 1211 1220 1229 1237 1246 1255 1261 1263 1254 1246 1240 1231 1217 1209 1212 1212 1210 1212 1214 1220 1227 1236 1246 1262 1278 1281 1266 1249 1233 1217 1203 1187 1176 1172 1157 1146 1137 1124 1122 1134 1150 1168 1185 1201 1214 1228 1237 1252 1268 1283 1294 1310 1324 1345 1361 1373 1388 1399 1404 1408 1412 1405 1396 1389 1389 1389 1392 1396 1408 1427 1445 1449 1432 1413 1393 1373 1364 1360 1353 1343 1337 1336 1336 1333 1329 1323 1311 1270 1216 1196 1184 1174 1165 1155 1144 1131 1118 1107 1099 1088 1079 1067 1060 1071 1094 1109 1119 1137 1149 1158 1165 1178 1190 1228 1273 1299 1314 1333 1345 1318 1288 1257 1201 1142 1112 1083 1083 1110 1136 1155 1175 1194
1059 1051 1048 1044 1037 1030 1027 1028 1039 1054 1068 1086 1103 1117 1118 1106 1089 1067 1044 1020 997 990 1008 1026 1032 1038 1040 1041 1036 1046 1066 1085 1103 1124 1143 1158 1173 1187 1204 1220 1241 1265 1285 1292 1276 1254 1228 1204 1175 1146 1119 1092 1073 1057 1026 1019 1019 1007 999 1007 1008 997 1008 1022 1036 1048 1059 1067 1078 1088 1102 1118 1131 1141 1155 1170 1186 1201 1212 1221 1231 1231 1229 1231 1231 1230 1226 1225 1227 1236 1245 1254 1261 1265 1256 1245 1235 1225 1215 1205 1195 1189 1190 1191 1190 1191 1194 1199 1206 1214 1231 1248 1265 1276 1264 1247 1230 1213 1195 1176 1158 1148 1140 1131 1124 1121 1129 1139 1151 1167 1185 1202 1219 1237 1251 1256 1260 1266 1279 1297 1313 1330 1343 1355 1371 1381 1381 1386 1391 1383 1372 1366 1367 1367 1373 1382 1396 1411 1431 1439 1426 1409 1390 1370 1356 1352 1347 1339 1332 1327 1325 1323 1320 1312 1292 1233 1197 1182 1171 1161 1149 1135 1126 1118 1104 1102 1098 1092 1083 1075 1057 1058 1077 1089 1098 1117 1132 1143 1154 1165 1169 1180 1222 1275 1290 1310 1331 1309 1283 1247 1175 1136 1107 1077 1073 1093 1106 1120 1134 1148
1047 1038 1033 1030 1023 1014 1010 1011 1026 1042 1058 1077 1097 1111 1109 1098 1082 1065 1042 1017 996 984 999 1013 1019 1024 1026 1029 1026 1047 1067 1086 1103 1122 1139 1153 1167 1181 1197 1213 1235 1258 1279 1298 1285 1265 1240 1211 1182 1153 1128 1104 1082 1056 1024 1036 1037 1023 1018 1021 1014 1001 1001 1011 1024 1037 1047 1056 1066 1077 1090 1104 1116 1126 1138 1153 1170 1188 1203 1210 1217 1221 1224 1230 1239 1248 1245 1245 1246 1252 1262 1270 1267 1253 1238 1226 1215 1204 1195 1187 1177 1171 1170 1172 1171 1171 1175 1180 1186 1200 1218 1234 1252 1268 1262 1245 1229 1210 1190 1171 1154 1142 1131 1120 1118 1129 1130 1133 1147 1165 1181 1198 1217 1238 1246 1245 1247 1256 1271 1287 1304 1315 1324 1335 1349 1354 1356 1362 1367 1361 1348 1343 1343 1346 1355 1372 1388 1402 1419 1432 1425 1407 1388 1370 1351 1346 1342 1336 1328 1322 1320 1319 1314 1303 1276 1224 1193 1178 1166 1154 1141 1131 1125 1123 1118 1114 1110 1105 1097 1082 1063 1045 1060 1070 1081 1100 1118 1127 1141 1149 1153 1158 1175 1239 1268 1292 1305 1295 1271 1233 1166 1132 1102 1071 1065 1073 1075 1092 1105 1118
1035 1026 1020 1016 1009 1000 994 1001 1015 1031 1049 1067 1088 1097 1093 1081 1066 1051 1034 1013 994 985 992 996 1000 1007 1013 1016 1023 1043 1062 1081 1099 1115 1130 1144 1158 1175 1191 1208 1229 1253 1275 1294 1297 1277 1252 1219 1189 1160 1139 1112 1084 1053 1038 1051 1053 1038 1034 1032 1017 1001 988 998 1009 1021 1032 1042 1051 1061 1072 1084 1097 1111 1125 1144 1164 1178 1187 1189 1193 1198 1208 1217 1229 1241 1249 1261 1265 1269 1273 1265 1253 1237 1221 1208 1195 1182 1173 1167 1158 1151 1151 1153 1155 1154 1157 1161 1173 1189 1209 1228 1245 1265 1266 1249 1232 1208 1188 1169 1152 1139 1126 1116 1116 1118 1119 1129 1146 1163 1179 1199 1219 1231 1231 1230 1238 1253 1268 1281 1288 1297 1305 1312 1323 1327 1332 1340 1343 1337 1327 1322 1321 1326 1342 1361 1378 1391 1406 1422 1422 1403 1385 1369 1352 1341 1339 1331 1323 1317 1313 1309 1304 1296 1273 1221 1190 1176 1166 1156 1150 1145 1143 1144 1139 1133 1126 1120 1108 1088 1067 1046 1042 1053 1067 1086 1104 1111 1125 1130 1137 1143 1163 1191 1247 1268 1287 1286 1261 1207 1156 1126 1097 1066 1050 1049 1053 1067 1078 1090
1028 1018 1005 999 994 991 986 990 1008 1023 1040 1059 1073 1081 1076 1061 1046 1035 1022 1009 996 985 984 983 986 995 1005 1012 1015 1033 1054 1075 1093 1109 1124 1137 1151 1168 1185 1203 1225 1250 1274 1295 1302 1286 1262 1229 1199 1171 1143 1112 1080 1051 1049 1062 1066 1054 1049 1037 1019 1002 988 986 993 1003 1015 1027 1037 1046 1054 1065 1081 1100 1122 1144 1158 1161 1165 1167 1171 1182 1193 1204 1220 1234 1245 1259 1269 1269 1262 1250 1234 1219 1203 1187 1172 1161 1151 1147 1140 1131 1129 1132 1135 1138 1141 1150 1162 1179 1201 1221 1240 1259 1268 1250 1228 1207 1187 1168 1149 1134 1123 1116 1106 1106 1115 1132 1148 1162 1178 1197 1214 1220 1216 1217 1231 1249 1264 1269 1274 1281 1289 1294 1301 1304 1310 1317 1318 1314 1305 1300 1298 1313 1332 1350 1364 1378 1394 1411 1411 1398 1382 1368 1354 1341 1334 1328 1322 1316 1310 1301 1293 1286 1265 1220 1197 1184 1172 1165 1163 1165 1164 1163 1159 1152 1144 1133 1117 1095 1072 1053 1034 1039 1054 1074 1088 1095 1109 1111 1119 1133 1154 1172 1198 1246 1267 1278 1264 1216 1163 1134 1106 1079 1061 1056 1038 1044 1050 1060
1024 1014 1002 992 983 977 977 989 1006 1022 1039 1052 1063 1061 1059 1047 1029 1015 1004 996 987 980 986 990 994 1000 1010 1019 1022 1024 1046 1068 1087 1103 1118 1135 1151 1168 1185 1206 1225 1252 1277 1301 1311 1294 1269 1240 1204 1174 1142 1109 1078 1054 1062 1075 1077 1070 1058 1041 1023 1008 995 984 979 986 996 1009 1020 1029 1037 1052 1073 1097 1120 1135 1140 1141 1143 1145 1155 1167 1179 1193 1208 1224 1237 1250 1259 1257 1245 1232 1216 1199 1183 1166 1150 1137 1129 1127 1120 1113 1110 1114 1117 1125 1132 1140 1153 1169 1189 1210 1230 1249 1263 1250 1229 1206 1188 1172 1154 1139 1131 1124 1113 1104 1115 1129 1140 1154 1173 1192 1206 1206 1202 1210 1225 1241 1250 1253 1260 1267 1274 1276 1280 1283 1288 1293 1296 1293 1283 1277 1282 1302 1325 1343 1357 1369 1384 1398 1406 1399 1384 1371 1357 1344 1335 1327 1320 1314 1305 1295 1285 1278 1264 1233 1211 1196 1183 1177 1177 1179 1179 1178 1175 1168 1156 1139 1120 1106 1083 1060 1041 1026 1043 1057 1070 1079 1094 1096 1103 1124 1142 1157 1178 1203 1231 1255 1259 1232 1179 1149 1123 1099 1089 1081 1060 1035 1028 1037
1022 1014 1004 995 984 976 973 985 1002 1020 1034 1038 1042 1039 1037 1031 1015 1000 987 980 976 982 996 1005 1010 1016 1024 1032 1035 1033 1042 1063 1082 1099 1114 1133 1149 1171 1189 1209 1232 1258 1281 1303 1314 1299 1272 1242 1203 1171 1139 1108 1082 1071 1077 1088 1092 1087 1070 1052 1037 1024 1010 999 990 982 982 993 1003 1014 1027 1046 1070 1094 1111 1118 1121 1121 1123 1127 1141 1154 1168 1181 1195 1212 1228 1242 1251 1242 1228 1214 1198 1180 1162 1146 1131 1118 1110 1107 1100 1094 1093 1101 1110 1117 1124 1133 1146 1161 1179 1202 1224 1243 1263 1256 1235 1217 1200 1183 1164 1149 1137 1128 1114 1097 1106 1120 1133 1148 1168 1185 1192 1191 1194 1206 1218 1230 1234 1237 1244 1250 1254 1255 1258 1260 1265 1271 1272 1268 1261 1262 1278 1298 1321 1334 1346 1360 1373 1387 1398 1395 1383 1370 1357 1346 1337 1326 1315 1309 1299 1288 1281 1275 1268 1254 1228 1208 1193 1188 1189 1190 1190 1191 1189 1179 1161 1142 1128 1111 1088 1066 1048 1031 1028 1042 1051 1063 1081 1083 1094 1112 1125 1138 1156 1173 1184 1205 1234 1232 1193 1163 1138 1123 1115 1102 1077 1052 1033 1016
1024 1016 1006 997 988 979 969 977 992 1009 1018 1019 1020 1017 1015 1010 1000 988 978 976 984 983 1002 1016 1025 1032 1038 1045 1052 1051 1050 1061 1080 1097 1116 1135 1152 1170 1188 1206 1230 1255 1276 1298 1310 1292 1267 1239 1203 1172 1142 1114 1089 1084 1089 1099 1106 1101 1086 1069 1053 1039 1024 1011 1000 988 979 989 1002 1014 1027 1044 1066 1086 1097 1097 1102 1104 1106 1113 1127 1142 1158 1173 1187 1203 1219 1236 1242 1227 1212 1197 1181 1163 1145 1130 1116 1103 1093 1085 1079 1077 1084 1093 1102 1109 1119 1132 1144 1163 1179 1200 1225 1240 1257 1261 1247 1229 1212 1196 1174 1154 1140 1128 1112 1094 1093 1113 1134 1150 1163 1172 1173 1173 1187 1201 1210 1216 1218 1223 1228 1230 1232 1234 1237 1239 1241 1246 1246 1242 1241 1261 1280 1298 1313 1326 1338 1354 1368 1381 1392 1391 1382 1371 1357 1344 1334 1323 1308 1301 1293 1286 1279 1274 1271 1265 1242 1217 1204 1201 1202 1202 1202 1203 1197 1183 1166 1152 1134 1113 1092 1073 1055 1039 1022 1028 1037 1052 1063 1070 1083 1099 1106 1120 1136 1153 1163 1174 1190 1208 1205 1175 1155 1145 1138 1121 1097 1075 1054 1034
1022 1015 1006 997 989 980 968 969 983 995 1000 1000 1000 996 994 988 983 974 966 986 1000 1000 1002 1019 1038 1047 1053 1061 1069 1067 1066 1067 1079 1098 1117 1136 1154 1171 1189 1207 1229 1255 1274 1296 1299 1287 1270 1248 1211 1179 1151 1123 1103 1099 1103 1111 1119 1112 1098 1079 1063 1047 1032 1018 1005 995 987 988 997 1011 1027 1041 1057 1073 1081 1080 1087 1089 1091 1101 1116 1132 1149 1167 1184 1200 1215 1233 1226 1211 1194 1178 1164 1147 1130 1115 1101 1087 1076 1066 1062 1070 1078 1087 1097 1105 1117 1129 1143 1159 1176 1194 1214 1233 1251 1268 1255 1238 1219 1202 1181 1161 1144 1126 1108 1089 1091 1113 1129 1143 1150 1153 1153 1163 1178 1191 1199 1198 1201 1208 1212 1211 1212 1214 1218 1220 1220 1225 1224 1222 1238 1259 1278 1294 1308 1322 1338 1354 1365 1379 1390 1393 1387 1378 1367 1355 1344 1332 1318 1306 1294 1285 1280 1275 1272 1267 1253 1233 1221 1217 1218 1218 1217 1212 1201 1186 1172 1156 1139 1120 1099 1079 1063 1045 1029 1015 1022 1035 1044 1059 1072 1085 1092 1104 1117 1131 1141 1151 1167 1182 1206 1190 1176 1167 1156 1139 1116 1098 1078 1058
1017 1013 1007 998 989 979 966 963 973 980 983 983 981 976 973 969 966 960 976 996 1012 1015 1013 1020 1040 1059 1068 1076 1083 1081 1083 1078 1085 1099 1117 1136 1155 1172 1191 1209 1233 1260 1279 1289 1287 1279 1272 1254 1223 1187 1159 1132 1119 1115 1118 1124 1130 1121 1105 1087 1069 1053 1038 1024 1010 998 990 983 988 1001 1018 1033 1047 1058 1064 1066 1070 1072 1076 1088 1106 1122 1143 1164 1186 1203 1219 1223 1211 1195 1179 1162 1146 1131 1115 1102 1089 1073 1061 1052 1057 1068 1077 1087 1096 1106 1120 1131 1144 1158 1174 1192 1212 1230 1248 1257 1251 1240 1222 1204 1182 1159 1139 1119 1102 1088 1092 1104 1112 1122 1130 1134 1138 1154 1168 1179 1183 1181 1182 1188 1191 1190 1192 1195 1200 1208 1203 1206 1207 1218 1238 1256 1277 1295 1310 1328 1344 1357 1367 1379 1392 1400 1400 1394 1382 1371 1358 1343 1328 1317 1305 1290 1280 1274 1270 1266 1266 1251 1239 1236 1239 1238 1238 1220 1208 1192 1176 1159 1145 1126 1106 1087 1069 1053 1039 1025 1008 1016 1031 1044 1058 1072 1083 1088 1102 1109 1119 1131 1147 1162 1178 1192 1190 1188 1175 1158 1137 1121 1102 1083
1010 1007 1000 992 985 975 963 952 960 962 964 964 963 963 961 963 966 969 978 1000 1018 1027 1027 1028 1040 1061 1081 1088 1096 1097 1097 1092 1096 1105 1119 1139 1158 1176 1193 1210 1235 1263 1278 1279 1273 1266 1263 1253 1233 1199 1168 1145 1138 1134 1136 1140 1143 1128 1112 1096 1080 1062 1048 1034 1021 1007 995 984 977 991 1008 1024 1036 1042 1045 1049 1051 1057 1065 1081 1100 1120 1141 1163 1186 1206 1221 1216 1199 1181 1165 1147 1132 1117 1103 1090 1077 1062 1050 1045 1056 1069 1080 1090 1098 1106 1118 1131 1146 1161 1176 1198 1216 1234 1245 1244 1232 1224 1217 1197 1175 1153 1134 1117 1098 1087 1083 1088 1095 1103 1110 1114 1127 1142 1157 1168 1167 1164 1163 1167 1170 1170 1173 1176 1181 1186 1187 1189 1199 1220 1241 1261 1280 1299 1316 1334 1349 1361 1372 1383 1396 1408 1415 1408 1396 1383 1368 1353 1339 1329 1317 1304 1291 1280 1272 1269 1265 1256 1250 1249 1250 1250 1239 1224 1209 1195 1180 1168 1152 1134 1118 1097 1076 1062 1052 1034 1019 1007 1017 1028 1043 1060 1066 1075 1084 1092 1100 1113 1127 1143 1162 1173 1186 1199 1194 1179 1162 1146 1125 1106
1001 996 990 984 977 967 954 944 947 953 955 960 965 970 969 976 984 985 986 996 1015 1036 1043 1043 1048 1063 1084 1103 1112 1113 1113 1108 1108 1115 1123 1138 1159 1178 1194 1210 1237 1266 1271 1267 1261 1252 1245 1234 1235 1213 1180 1162 1155 1150 1150 1157 1155 1137 1122 1108 1092 1075 1059 1042 1029 1016 1003 991 981 984 999 1012 1021 1023 1026 1034 1044 1055 1069 1083 1101 1120 1141 1164 1187 1207 1213 1204 1187 1168 1151 1134 1118 1106 1092 1080 1066 1051 1040 1045 1058 1070 1080 1089 1098 1107 1120 1134 1148 1164 1178 1196 1215 1230 1232 1224 1216 1208 1199 1188 1171 1152 1137 1125 1108 1094 1080 1072 1078 1084 1089 1101 1116 1132 1151 1157 1152 1148 1146 1148 1152 1151 1153 1156 1162 1168 1171 1188 1207 1224 1245 1268 1288 1306 1323 1340 1355 1368 1379 1392 1404 1414 1420 1417 1403 1389 1377 1366 1355 1342 1331 1319 1307 1297 1289 1282 1271 1269 1266 1264 1263 1258 1243 1225 1209 1195 1190 1178 1161 1144 1128 1106 1087 1075 1063 1050 1036 1019 1006 1015 1031 1043 1048 1059 1067 1078 1085 1096 1107 1124 1145 1154 1168 1187 1195 1195 1181 1164 1142 1122
991 985 979 974 967 955 942 944 956 965 970 972 979 984 985 991 1003 1003 1001 1004 1017 1039 1057 1062 1066 1075 1091 1111 1128 1131 1128 1122 1120 1127 1133 1140 1157 1177 1193 1209 1239 1263 1263 1257 1247 1231 1222 1210 1212 1217 1194 1179 1170 1165 1164 1174 1168 1151 1134 1117 1098 1079 1060 1044 1032 1019 1008 997 986 981 988 996 1004 1010 1018 1033 1049 1063 1078 1092 1107 1121 1143 1166 1189 1208 1207 1191 1175 1157 1139 1122 1107 1094 1082 1070 1056 1043 1033 1043 1057 1070 1079 1087 1098 1111 1125 1139 1155 1169 1182 1197 1214 1222 1211 1205 1198 1190 1183 1174 1161 1149 1138 1138 1121 1104 1093 1077 1065 1068 1078 1092 1107 1128 1144 1143 1137 1132 1130 1134 1134 1133 1136 1142 1150 1161 1174 1190 1212 1232 1255 1279 1298 1316 1333 1347 1363 1376 1390 1403 1405 1406 1407 1412 1408 1395 1387 1378 1366 1355 1345 1333 1326 1321 1306 1290 1287 1286 1285 1284 1281 1271 1253 1231 1213 1204 1195 1182 1169 1153 1134 1118 1104 1091 1080 1071 1049 1033 1012 1001 1016 1027 1033 1046 1052 1061 1070 1078 1087 1103 1120 1132 1148 1164 1177 1197 1196 1180 1158 1135
983 978 971 965 955 944 942 954 968 981 987 989 993 998 1002 1010 1022 1023 1020 1021 1027 1044 1063 1079 1089 1096 1108 1122 1143 1150 1146 1140 1136 1141 1146 1152 1157 1175 1192 1207 1237 1247 1247 1239 1225 1207 1197 1192 1190 1195 1197 1189 1192 1186 1183 1190 1181 1162 1142 1122 1101 1080 1059 1040 1024 1013 1005 996 987 978 982 992 1006 1021 1034 1048 1064 1078 1090 1104 1120 1134 1152 1172 1192 1203 1196 1178 1161 1146 1130 1113 1096 1084 1074 1061 1048 1036 1029 1041 1054 1067 1077 1084 1097 1112 1129 1146 1163 1176 1190 1203 1213 1207 1194 1187 1180 1174 1167 1158 1145 1134 1130 1135 1138 1118 1101 1083 1075 1068 1071 1085 1099 1113 1121 1119 1118 1114 1112 1114 1120 1126 1135 1143 1153 1166 1185 1202 1214 1234 1257 1281 1302 1322 1340 1357 1371 1385 1399 1398 1397 1394 1395 1404 1411 1409 1399 1387 1376 1365 1353 1348 1347 1336 1318 1311 1307 1305 1305 1305 1300 1284 1261 1239 1225 1215 1202 1189 1177 1162 1146 1132 1117 1106 1100 1080 1059 1040 1022 1006 1000 1010 1020 1032 1039 1048 1053 1059 1070 1086 1098 1112 1129 1144 1159 1181 1200 1198 1176 1147
978 971 963 954 944 937 948 961 976 991 1002 1002 1005 1014 1019 1027 1038 1039 1037 1040 1045 1056 1074 1093 1111 1119 1131 1143 1155 1167 1168 1162 1156 1158 1163 1167 1170 1179 1194 1208 1223 1223 1219 1215 1203 1189 1183 1181 1177 1177 1178 1182 1190 1194 1200 1202 1187 1166 1147 1126 1104 1083 1062 1042 1024 1010 998 989 983 975 983 998 1017 1032 1051 1065 1080 1093 1106 1118 1136 1153 1169 1181 1192 1193 1182 1165 1148 1135 1121 1104 1088 1076 1065 1052 1040 1028 1026 1039 1052 1064 1074 1084 1097 1112 1131 1151 1169 1183 1196 1205 1201 1192 1177 1170 1164 1160 1152 1142 1128 1118 1113 1118 1115 1107 1094 1075 1061 1056 1068 1080 1095 1095 1094 1094 1098 1102 1109 1118 1125 1134 1143 1152 1160 1172 1190 1210 1226 1239 1261 1284 1308 1329 1347 1364 1377 1390 1388 1385 1384 1383 1384 1393 1403 1412 1408 1398 1385 1372 1366 1364 1357 1346 1342 1336 1332 1329 1330 1327 1313 1295 1275 1255 1240 1226 1214 1204 1192 1178 1159 1142 1130 1127 1110 1091 1070 1058 1038 1021 1008 993 1003 1011 1019 1027 1035 1042 1054 1069 1081 1095 1110 1124 1145 1167 1186 1203 1195 1162
971 963 955 945 936 940 952 967 982 1001 1011 1014 1017 1029 1039 1044 1054 1056 1056 1062 1068 1079 1092 1108 1129 1143 1156 1168 1177 1186 1189 1185 1177 1178 1180 1181 1181 1186 1196 1211 1217 1208 1197 1195 1188 1177 1171 1169 1162 1164 1164 1168 1175 1181 1192 1200 1191 1170 1149 1128 1108 1088 1068 1049 1033 1021 1010 1001 990 978 979 995 1014 1032 1052 1071 1088 1101 1112 1128 1144 1166 1178 1183 1180 1174 1165 1152 1136 1123 1108 1093 1080 1067 1055 1042 1029 1018 1024 1038 1051 1062 1072 1085 1099 1114 1132 1152 1170 1186 1199 1194 1190 1181 1167 1154 1150 1145 1137 1127 1115 1103 1096 1096 1091 1087 1082 1070 1060 1056 1062 1069 1071 1075 1079 1091 1102 1113 1124 1134 1141 1148 1155 1165 1173 1183 1199 1218 1236 1254 1267 1291 1315 1334 1351 1367 1379 1380 1376 1371 1367 1366 1369 1378 1389 1400 1408 1404 1393 1386 1384 1375 1364 1365 1366 1363 1357 1355 1353 1338 1321 1316 1297 1276 1260 1239 1231 1223 1207 1192 1173 1157 1148 1134 1120 1102 1089 1069 1051 1034 1020 1003 989 993 999 1007 1019 1027 1040 1056 1068 1080 1094 1108 1129 1152 1171 1192 1202 1173
963 956 947 939 937 943 955 970 986 1006 1022 1028 1035 1048 1058 1064 1072 1076 1078 1083 1089 1099 1113 1125 1143 1167 1182 1193 1203 1209 1212 1205 1197 1197 1197 1194 1191 1194 1197 1204 1207 1201 1187 1182 1177 1168 1160 1156 1151 1150 1151 1154 1160 1164 1171 1183 1182 1171 1154 1133 1115 1098 1080 1063 1048 1036 1028 1016 1002 986 979 989 1005 1023 1043 1061 1077 1091 1106 1123 1143 1162 1170 1165 1160 1156 1149 1137 1122 1110 1095 1082 1072 1059 1046 1032 1018 1008 1022 1037 1050 1062 1074 1088 1103 1119 1135 1153 1171 1186 1187 1185 1179 1168 1153 1140 1135 1128 1121 1116 1098 1083 1074 1071 1067 1063 1062 1058 1053 1051 1053 1065 1074 1084 1098 1109 1120 1130 1140 1150 1156 1162 1171 1180 1190 1199 1213 1228 1245 1265 1281 1296 1319 1337 1353 1368 1374 1370 1362 1357 1354 1353 1357 1366 1376 1386 1396 1402 1399 1398 1396 1386 1384 1388 1390 1389 1385 1383 1373 1353 1343 1331 1309 1292 1270 1257 1253 1237 1221 1206 1191 1181 1164 1154 1134 1127 1105 1082 1063 1047 1032 1015 1000 986 983 993 1003 1015 1030 1041 1051 1063 1078 1094 1112 1134 1156 1177 1193 1179
955 948 941 939 944 950 959 974 992 1013 1035 1044 1053 1066 1075 1083 1093 1098 1100 1103 1109 1120 1136 1148 1160 1176 1193 1201 1212 1218 1225 1224 1213 1210 1208 1202 1198 1194 1192 1191 1193 1195 1183 1172 1164 1157 1148 1144 1138 1136 1136 1140 1145 1149 1153 1160 1165 1169 1160 1144 1128 1112 1094 1077 1061 1049 1037 1024 1009 994 979 981 997 1014 1031 1046 1061 1076 1095 1115 1136 1156 1155 1147 1142 1139 1131 1120 1108 1096 1084 1073 1064 1053 1039 1025 1012 1010 1023 1038 1052 1065 1078 1092 1108 1125 1141 1157 1168 1175 1174 1173 1167 1155 1142 1125 1115 1109 1103 1097 1081 1064 1054 1048 1047 1046 1051 1048 1049 1057 1068 1077 1084 1096 1114 1128 1139 1148 1155 1164 1171 1178 1186 1196 1205 1213 1226 1239 1254 1275 1292 1309 1321 1339 1355 1369 1365 1358 1349 1344 1341 1340 1345 1353 1361 1370 1383 1391 1398 1401 1398 1399 1404 1402 1403 1407 1404 1403 1386 1374 1365 1345 1326 1305 1288 1284 1269 1253 1236 1223 1219 1199 1182 1163 1157 1141 1119 1096 1076 1059 1044 1028 1015 1000 984 974 985 1000 1014 1025 1034 1048 1067 1083 1100 1119 1142 1165 1185 1184
945 940 943 948 955 962 971 982 1001 1024 1046 1061 1072 1084 1094 1104 1114 1117 1118 1121 1130 1140 1151 1161 1167 1170 1174 1183 1194 1205 1222 1231 1220 1208 1205 1197 1193 1188 1183 1179 1178 1187 1179 1164 1151 1143 1134 1127 1122 1118 1119 1124 1128 1132 1137 1142 1146 1153 1158 1155 1141 1125 1105 1087 1070 1055 1041 1027 1010 995 981 977 991 1005 1015 1032 1048 1069 1091 1111 1132 1142 1135 1129 1127 1122 1114 1105 1095 1085 1075 1065 1055 1044 1032 1019 1009 1017 1028 1043 1057 1069 1084 1099 1116 1132 1146 1157 1162 1165 1160 1156 1151 1141 1128 1112 1098 1089 1082 1074 1065 1049 1042 1053 1059 1064 1068 1072 1076 1084 1091 1096 1099 1107 1120 1137 1154 1165 1172 1179 1186 1193 1202 1210 1220 1229 1240 1253 1266 1287 1303 1318 1330 1341 1357 1359 1354 1346 1339 1333 1328 1327 1332 1340 1347 1360 1371 1383 1388 1388 1393 1395 1393 1391 1391 1392 1393 1392 1391 1395 1386 1370 1344 1325 1316 1306 1291 1274 1257 1257 1239 1224 1196 1191 1176 1155 1134 1115 1096 1073 1054 1039 1027 1018 1000 981 968 981 994 1006 1024 1040 1057 1074 1090 1109 1132 1156 1176 1186
940 938 947 958 968 975 983 995 1012 1036 1058 1076 1091 1102 1113 1125 1130 1129 1126 1131 1135 1140 1142 1145 1150 1150 1154 1165 1172 1191 1211 1226 1221 1202 1192 1190 1183 1179 1174 1170 1168 1173 1173 1158 1140 1127 1118 1109 1106 1103 1102 1106 1109 1113 1118 1124 1130 1135 1141 1147 1144 1133 1114 1093 1074 1057 1044 1030 1013 998 982 975 983 991 1002 1023 1046 1071 1095 1117 1130 1124 1114 1111 1110 1105 1098 1090 1083 1073 1065 1055 1044 1034 1023 1013 1011 1024 1034 1047 1061 1074 1092 1110 1126 1140 1147 1151 1155 1154 1147 1140 1134 1126 1113 1102 1088 1073 1062 1052 1047 1035 1051 1068 1081 1088 1091 1094 1097 1103 1109 1113 1117 1123 1133 1143 1158 1176 1185 1193 1201 1207 1216 1227 1237 1248 1258 1271 1284 1303 1315 1327 1338 1349 1352 1349 1340 1333 1329 1324 1317 1312 1319 1327 1335 1348 1360 1374 1371 1382 1380 1379 1375 1370 1371 1371 1371 1370 1374 1389 1395 1379 1363 1356 1343 1327 1312 1297 1291 1288 1268 1239 1226 1214 1192 1166 1145 1128 1107 1086 1066 1050 1040 1026 1013 995 976 964 976 995 1016 1035 1052 1065 1082 1100 1123 1147 1169 1184
934 941 952 965 978 986 994 1006 1024 1046 1070 1091 1109 1121 1130 1133 1126 1119 1119 1119 1122 1123 1119 1121 1125 1128 1136 1147 1160 1179 1200 1217 1219 1201 1184 1181 1176 1168 1164 1160 1156 1162 1165 1153 1135 1115 1102 1094 1091 1088 1087 1087 1088 1094 1100 1108 1114 1116 1122 1129 1137 1134 1118 1098 1080 1065 1050 1036 1020 1003 988 977 976 987 1006 1029 1053 1079 1103 1125 1123 1107 1093 1094 1096 1090 1082 1076 1069 1062 1054 1044 1033 1023 1014 1006 1017 1030 1041 1052 1066 1082 1101 1120 1135 1142 1143 1144 1147 1146 1136 1126 1119 1110 1098 1090 1080 1063 1047 1034 1037 1043 1065 1088 1102 1108 1111 1114 1118 1123 1129 1132 1133 1138 1145 1154 1165 1181 1197 1209 1217 1221 1231 1242 1255 1267 1279 1290 1302 1320 1329 1338 1346 1353 1348 1334 1325 1320 1317 1313 1305 1301 1306 1314 1323 1336 1346 1352 1365 1367 1361 1360 1350 1346 1348 1349 1351 1352 1365 1380 1394 1388 1379 1374 1363 1348 1334 1325 1326 1315 1289 1267 1253 1231 1204 1177 1154 1132 1115 1098 1080 1066 1044 1026 1014 997 981 968 971 988 1006 1027 1046 1060 1078 1097 1118 1143 1168 1185
936 947 960 974 988 998 1006 1018 1036 1055 1080 1105 1122 1133 1133 1125 1110 1102 1100 1100 1102 1103 1100 1100 1104 1108 1116 1129 1149 1171 1190 1206 1217 1202 1185 1172 1166 1157 1153 1150 1145 1151 1159 1149 1131 1111 1092 1079 1075 1071 1070 1067 1069 1074 1081 1088 1092 1094 1100 1109 1116 1118 1112 1101 1092 1077 1060 1044 1028 1011 996 982 975 992 1012 1033 1058 1081 1105 1119 1106 1090 1079 1081 1085 1079 1068 1063 1056 1050 1043 1034 1024 1014 1007 1011 1025 1039 1049 1060 1074 1091 1110 1128 1140 1140 1137 1136 1138 1135 1126 1117 1107 1096 1088 1077 1064 1050 1034 1033 1048 1060 1075 1098 1116 1127 1133 1134 1138 1142 1146 1150 1151 1153 1159 1167 1178 1192 1211 1224 1230 1239 1248 1259 1273 1285 1296 1307 1320 1335 1343 1348 1348 1347 1338 1320 1312 1307 1303 1297 1291 1289 1294 1300 1309 1319 1327 1340 1348 1346 1340 1335 1328 1326 1326 1328 1332 1343 1357 1371 1379 1379 1372 1365 1358 1351 1345 1353 1347 1338 1315 1297 1273 1242 1212 1183 1155 1132 1115 1100 1083 1064 1042 1022 1007 994 980 966 965 979 999 1021 1042 1058 1078 1099 1119 1144 1169 1184
941 953 968 984 998 1009 1019 1032 1049 1068 1091 1116 1131 1133 1122 1105 1088 1082 1081 1081 1084 1085 1083 1086 1089 1094 1105 1120 1141 1163 1180 1196 1211 1203 1186 1169 1158 1150 1146 1144 1137 1142 1150 1145 1128 1109 1090 1071 1056 1051 1050 1047 1048 1053 1060 1065 1067 1071 1077 1084 1090 1090 1089 1090 1093 1084 1068 1053 1036 1019 1000 983 976 988 1006 1029 1053 1078 1101 1103 1088 1073 1066 1070 1073 1070 1058 1049 1044 1038 1032 1025 1016 1007 1005 1018 1033 1047 1058 1070 1084 1101 1118 1131 1135 1134 1132 1131 1130 1126 1117 1109 1098 1085 1075 1063 1048 1034 1026 1045 1064 1078 1091 1104 1123 1141 1147 1151 1157 1162 1164 1167 1169 1170 1175 1183 1194 1208 1226 1241 1247 1256 1266 1277 1291 1300 1309 1321 1333 1344 1351 1353 1349 1337 1327 1309 1299 1292 1285 1279 1274 1273 1279 1285 1293 1301 1316 1324 1326 1323 1319 1313 1309 1309 1309 1311 1321 1337 1351 1362 1357 1362 1350 1340 1333 1326 1322 1323 1335 1351 1339 1316 1288 1255 1223 1192 1164 1142 1123 1106 1089 1073 1054 1034 1018 1002 985 969 955 968 989 1013 1036 1054 1076 1095 1114 1139 1165 1173
945 957 973 990 1007 1019 1032 1048 1065 1084 1102 1119 1126 1120 1104 1086 1071 1064 1063 1063 1066 1066 1069 1074 1077 1083 1097 1114 1134 1153 1170 1187 1204 1204 1188 1171 1155 1147 1141 1136 1129 1129 1137 1141 1129 1109 1091 1073 1053 1036 1028 1026 1027 1031 1038 1042 1045 1050 1055 1059 1064 1064 1063 1069 1074 1071 1062 1051 1035 1019 1001 982 969 982 1002 1026 1051 1074 1089 1088 1070 1055 1051 1057 1062 1057 1048 1039 1030 1027 1024 1017 1009 1001 1011 1026 1040 1055 1068 1081 1095 1111 1122 1128 1129 1128 1127 1126 1122 1116 1107 1097 1083 1072 1060 1046 1032 1020 1038 1058 1074 1094 1105 1118 1129 1145 1161 1169 1175 1180 1182 1185 1184 1185 1191 1199 1209 1224 1242 1256 1264 1273 1283 1293 1305 1312 1318 1325 1334 1341 1346 1351 1346 1331 1316 1301 1284 1274 1265 1259 1254 1254 1259 1265 1274 1290 1302 1303 1300 1298 1296 1291 1290 1291 1292 1298 1316 1332 1347 1345 1338 1334 1324 1310 1301 1292 1288 1293 1312 1332 1344 1331 1301 1269 1239 1211 1183 1160 1139 1121 1102 1085 1070 1052 1033 1014 996 977 959 964 978 1001 1023 1042 1063 1081 1099 1123 1146 1167
955 964 978 996 1013 1028 1044 1063 1082 1098 1105 1112 1113 1104 1088 1071 1054 1047 1046 1047 1050 1051 1054 1062 1066 1073 1088 1106 1124 1144 1162 1182 1200 1207 1192 1174 1156 1140 1133 1125 1117 1115 1122 1128 1130 1115 1098 1079 1061 1046 1030 1015 1007 1011 1018 1023 1027 1030 1034 1036 1039 1039 1042 1049 1052 1049 1044 1037 1024 1010 994 976 965 980 1002 1027 1050 1065 1071 1068 1055 1039 1036 1045 1050 1046 1039 1029 1021 1015 1013 1009 1001 1006 1020 1035 1050 1065 1079 1093 1106 1118 1124 1122 1122 1120 1120 1119 1113 1105 1094 1082 1068 1057 1046 1032 1019 1026 1047 1070 1084 1100 1117 1131 1141 1151 1166 1182 1190 1196 1197 1195 1197 1201 1210 1219 1228 1241 1257 1270 1282 1291 1301 1307 1313 1316 1318 1319 1323 1329 1335 1343 1341 1325 1301 1287 1273 1256 1246 1240 1234 1232 1237 1245 1253 1270 1275 1272 1270 1268 1270 1269 1269 1271 1275 1293 1311 1327 1336 1332 1322 1312 1300 1283 1270 1261 1257 1272 1291 1314 1337 1341 1313 1283 1257 1232 1206 1182 1159 1139 1117 1102 1089 1069 1047 1025 1006 984 962 949 968 987 1008 1028 1049 1069 1088 1108 1131 1154
966 975 987 1004 1022 1040 1059 1078 1095 1097 1093 1095 1095 1088 1074 1057 1042 1033 1032 1034 1036 1038 1040 1048 1053 1065 1082 1099 1117 1138 1156 1178 1196 1209 1196 1177 1158 1140 1122 1112 1105 1102 1106 1112 1118 1115 1107 1091 1076 1063 1047 1029 1014 1004 998 1005 1007 1010 1010 1011 1013 1013 1024 1029 1029 1025 1022 1018 1007 993 983 968 963 978 1000 1023 1041 1049 1052 1050 1039 1027 1022 1030 1036 1034 1028 1020 1012 1006 1001 997 1002 1015 1030 1043 1059 1073 1088 1103 1115 1119 1120 1117 1114 1113 1112 1109 1103 1094 1082 1067 1052 1042 1031 1020 1022 1037 1056 1078 1097 1111 1127 1143 1154 1164 1174 1188 1205 1213 1214 1210 1212 1220 1229 1237 1246 1258 1271 1284 1298 1306 1315 1309 1307 1308 1309 1309 1311 1317 1324 1331 1334 1317 1293 1271 1263 1246 1231 1224 1216 1212 1216 1225 1243 1248 1251 1248 1243 1240 1244 1244 1246 1249 1265 1286 1302 1314 1320 1316 1305 1292 1279 1261 1244 1233 1241 1258 1277 1297 1320 1337 1327 1301 1277 1252 1232 1208 1182 1161 1139 1122 1110 1084 1058 1034 1011 988 968 952 959 980 1001 1021 1040 1060 1080 1101 1120 1139
979 987 999 1015 1033 1053 1073 1092 1101 1090 1078 1080 1083 1076 1062 1045 1030 1021 1020 1021 1022 1025 1026 1035 1043 1060 1079 1096 1113 1134 1154 1173 1191 1210 1205 1183 1160 1139 1116 1098 1092 1088 1091 1097 1103 1105 1107 1099 1091 1078 1064 1048 1034 1021 1011 1005 998 989 989 990 990 995 1002 1005 1006 1003 1000 1000 994 982 973 968 966 977 995 1014 1026 1030 1032 1032 1024 1016 1006 1015 1023 1019 1015 1007 1001 995 990 997 1008 1023 1039 1052 1066 1081 1096 1107 1113 1114 1112 1110 1107 1105 1104 1099 1092 1082 1069 1055 1043 1031 1020 1020 1034 1049 1067 1086 1104 1122 1136 1153 1170 1179 1187 1197 1212 1227 1227 1226 1231 1240 1247 1254 1264 1275 1284 1298 1306 1313 1304 1294 1292 1293 1295 1296 1297 1302 1308 1314 1318 1306 1287 1266 1250 1240 1222 1209 1199 1194 1199 1216 1220 1223 1224 1221 1217 1214 1218 1217 1221 1234 1253 1274 1289 1301 1299 1290 1278 1264 1250 1236 1223 1216 1231 1250 1269 1288 1309 1333 1341 1320 1295 1270 1250 1226 1200 1175 1150 1129 1109 1085 1061 1038 1013 988 966 949 950 969 990 1015 1035 1055 1075 1093 1110 1129
992 1002 1014 1027 1044 1064 1083 1096 1094 1079 1067 1067 1070 1066 1051 1034 1018 1008 1006 1006 1007 1011 1011 1024 1039 1059 1077 1094 1112 1132 1153 1175 1193 1210 1212 1188 1164 1141 1115 1094 1079 1073 1073 1078 1084 1086 1088 1090 1092 1087 1078 1067 1056 1043 1029 1019 1011 1004 995 987 980 976 979 982 986 986 983 983 983 976 970 971 966 971 983 998 1005 1007 1015 1013 1004 1000 989 1000 1007 1002 999 994 988 990 996 1004 1015 1029 1045 1061 1076 1089 1099 1105 1108 1106 1104 1101 1096 1094 1094 1089 1080 1068 1057 1046 1034 1023 1020 1029 1045 1062 1077 1095 1112 1130 1146 1163 1181 1192 1201 1212 1221 1233 1245 1245 1250 1258 1265 1274 1283 1290 1298 1300 1300 1295 1285 1277 1275 1275 1276 1278 1279 1285 1291 1296 1303 1296 1277 1257 1240 1225 1211 1196 1183 1178 1191 1200 1200 1201 1201 1195 1191 1188 1191 1191 1203 1223 1242 1260 1275 1277 1272 1257 1244 1232 1217 1206 1197 1206 1223 1245 1268 1287 1307 1328 1345 1326 1302 1277 1255 1233 1209 1185 1160 1133 1107 1081 1058 1035 1011 988 963 944 941 956 978 1001 1023 1045 1065 1082 1098 1112
1003 1013 1025 1038 1050 1067 1086 1098 1086 1068 1055 1054 1058 1055 1042 1024 1006 993 991 992 995 998 1003 1022 1040 1060 1079 1096 1114 1135 1156 1178 1194 1203 1201 1189 1164 1139 1115 1093 1074 1059 1054 1058 1064 1068 1070 1072 1074 1076 1077 1079 1074 1063 1048 1037 1029 1022 1012 1003 994 985 975 968 971 972 970 972 972 972 973 979 976 970 974 982 985 987 998 995 983 981 978 983 990 986 985 981 986 994 1003 1013 1023 1035 1051 1067 1084 1089 1091 1100 1098 1097 1094 1089 1084 1083 1081 1077 1070 1060 1049 1036 1025 1022 1029 1040 1057 1075 1088 1104 1122 1140 1156 1172 1188 1202 1214 1223 1233 1242 1254 1259 1267 1274 1281 1292 1301 1301 1295 1288 1282 1275 1266 1260 1257 1256 1256 1258 1262 1269 1274 1284 1294 1288 1270 1253 1236 1218 1202 1188 1174 1167 1177 1182 1179 1177 1174 1170 1164 1164 1164 1175 1192 1210 1227 1247 1258 1251 1235 1219 1208 1197 1186 1177 1186 1199 1219 1246 1265 1280 1298 1320 1336 1328 1306 1286 1267 1243 1221 1200 1175 1146 1121 1093 1068 1044 1021 999 976 955 935 939 960 982 1006 1030 1053 1068 1082 1100
1003 1015 1026 1035 1047 1063 1081 1089 1076 1058 1045 1041 1044 1045 1035 1014 994 980 978 981 984 995 1004 1024 1046 1065 1085 1103 1121 1143 1165 1185 1194 1181 1175 1176 1165 1142 1117 1094 1075 1059 1044 1042 1045 1051 1054 1054 1056 1056 1058 1064 1070 1071 1065 1056 1049 1041 1031 1021 1010 1002 990 980 972 965 967 972 973 975 980 990 993 984 974 973 974 976 983 980 973 984 989 984 981 986 992 992 986 993 1004 1017 1029 1043 1058 1068 1074 1078 1085 1087 1087 1085 1081 1076 1072 1070 1065 1062 1056 1048 1037 1025 1021 1029 1038 1052 1069 1083 1097 1111 1128 1146 1164 1179 1194 1212 1226 1235 1246 1255 1264 1273 1282 1289 1295 1300 1302 1295 1281 1272 1265 1256 1247 1241 1238 1237 1238 1240 1243 1249 1260 1274 1286 1280 1265 1250 1234 1216 1197 1181 1165 1151 1157 1161 1157 1157 1154 1149 1142 1139 1150 1170 1186 1204 1219 1232 1232 1221 1203 1186 1175 1165 1157 1164 1180 1197 1217 1238 1257 1274 1294 1314 1332 1329 1314 1292 1270 1247 1222 1199 1177 1150 1121 1103 1082 1054 1030 1006 981 960 941 931 949 971 993 1018 1042 1059 1071 1085
998 1009 1021 1032 1043 1057 1072 1073 1061 1047 1034 1025 1028 1031 1025 1006 985 970 972 978 990 1005 1022 1036 1052 1072 1093 1115 1133 1154 1177 1184 1175 1161 1154 1158 1161 1150 1125 1102 1083 1066 1050 1035 1030 1034 1037 1037 1037 1038 1040 1046 1049 1054 1060 1064 1065 1057 1049 1038 1026 1015 1000 986 975 964 965 975 983 987 991 1002 1006 997 984 983 984 978 976 979 984 999 1007 1000 995 1003 1008 999 987 988 999 1011 1024 1038 1050 1057 1060 1069 1075 1073 1072 1072 1069 1062 1057 1055 1050 1046 1039 1031 1022 1016 1028 1039 1048 1061 1076 1089 1102 1117 1132 1150 1168 1185 1201 1221 1236 1250 1260 1269 1278 1286 1291 1295 1292 1289 1285 1276 1265 1257 1252 1242 1232 1225 1222 1221 1221 1224 1226 1234 1251 1264 1274 1273 1261 1248 1232 1215 1196 1177 1159 1143 1141 1142 1140 1140 1137 1131 1124 1128 1145 1166 1188 1202 1213 1209 1199 1189 1172 1158 1146 1137 1140 1158 1175 1192 1211 1229 1249 1268 1292 1311 1328 1325 1308 1287 1267 1244 1220 1196 1172 1146 1116 1087 1069 1050 1024 999 975 952 934 926 940 961 984 1009 1029 1044 1061 1075
991 1003 1014 1025 1037 1050 1060 1059 1047 1033 1021 1012 1011 1016 1015 998 979 965 973 992 1008 1025 1042 1056 1070 1084 1105 1126 1147 1168 1174 1166 1153 1139 1132 1137 1143 1147 1136 1113 1094 1076 1060 1044 1029 1017 1018 1019 1020 1020 1023 1028 1031 1036 1043 1050 1055 1056 1053 1042 1030 1015 998 983 971 961 961 975 990 1000 1005 1016 1021 1007 1001 1001 1000 991 979 993 997 1009 1020 1016 1013 1020 1021 1011 999 987 988 1000 1014 1026 1034 1042 1050 1062 1064 1058 1056 1056 1054 1049 1043 1039 1034 1028 1023 1018 1011 1020 1033 1044 1056 1067 1082 1094 1107 1120 1133 1152 1171 1188 1207 1222 1237 1252 1270 1278 1281 1280 1278 1277 1274 1267 1261 1259 1252 1244 1239 1232 1220 1212 1210 1208 1207 1211 1215 1227 1243 1253 1262 1268 1261 1248 1232 1214 1197 1179 1160 1139 1128 1124 1125 1124 1119 1112 1113 1128 1143 1162 1177 1187 1191 1184 1171 1159 1144 1130 1119 1120 1136 1152 1169 1185 1201 1216 1241 1262 1284 1304 1322 1320 1298 1277 1258 1238 1216 1194 1169 1142 1112 1078 1052 1036 1018 997 975 955 933 926 942 962 980 1001 1021 1037 1050 1066
981 992 1005 1018 1033 1045 1050 1042 1031 1019 1006 995 994 1000 1002 990 972 961 982 1005 1028 1046 1062 1076 1090 1106 1122 1139 1155 1160 1154 1142 1127 1113 1109 1114 1121 1129 1131 1123 1105 1088 1071 1055 1039 1026 1015 1003 1003 1003 1007 1012 1017 1019 1023 1030 1037 1043 1041 1031 1019 1004 989 975 962 955 962 976 994 1011 1022 1033 1034 1025 1021 1018 1015 1004 990 1001 1010 1019 1033 1031 1030 1035 1034 1024 1012 998 985 991 1004 1011 1019 1029 1045 1052 1048 1043 1041 1040 1036 1033 1027 1023 1016 1013 1012 1018 1020 1021 1032 1042 1054 1067 1082 1094 1109 1123 1138 1155 1170 1189 1204 1220 1235 1250 1263 1269 1268 1262 1257 1254 1252 1248 1242 1241 1235 1229 1226 1219 1209 1198 1196 1194 1192 1196 1207 1218 1230 1240 1251 1262 1263 1252 1235 1217 1201 1185 1166 1146 1126 1108 1108 1106 1101 1097 1114 1131 1141 1154 1162 1162 1161 1158 1146 1131 1118 1104 1098 1112 1128 1146 1164 1180 1196 1211 1234 1254 1277 1303 1319 1311 1287 1265 1246 1226 1208 1188 1165 1138 1109 1075 1041 1019 1003 987 969 951 933 919 936 953 974 996 1012 1022 1030 1040
968 984 1002 1020 1035 1044 1037 1026 1015 1004 992 981 978 986 988 979 963 970 992 1016 1040 1060 1079 1095 1110 1126 1140 1144 1149 1143 1130 1117 1102 1086 1083 1090 1098 1106 1121 1129 1116 1100 1083 1066 1052 1040 1029 1015 1003 991 989 993 998 1001 1005 1012 1019 1028 1028 1017 1002 990 980 968 956 956 962 976 994 1014 1034 1048 1050 1042 1039 1035 1031 1018 1000 1006 1023 1034 1047 1046 1044 1049 1048 1032 1016 1004 989 982 993 997 1007 1024 1038 1037 1032 1028 1026 1024 1022 1018 1013 1012 1019 1022 1029 1034 1038 1037 1036 1042 1054 1068 1082 1098 1113 1127 1142 1157 1173 1188 1204 1220 1237 1251 1259 1261 1253 1246 1240 1235 1234 1227 1222 1223 1220 1213 1210 1203 1193 1182 1177 1176 1174 1184 1196 1207 1217 1229 1243 1257 1269 1261 1246 1231 1215 1197 1177 1157 1133 1110 1094 1087 1083 1093 1110 1122 1127 1135 1140 1137 1137 1134 1123 1108 1094 1081 1082 1100 1118 1140 1162 1182 1200 1217 1234 1253 1279 1303 1316 1303 1280 1256 1236 1217 1199 1180 1158 1131 1101 1069 1037 1010 990 972 957 943 928 916 916 932 950 971 981 992 1005 1012
969 986 1005 1023 1035 1033 1025 1014 1002 991 979 969 963 969 970 961 954 975 997 1019 1041 1061 1079 1101 1122 1139 1142 1132 1131 1127 1109 1092 1077 1062 1059 1065 1077 1095 1112 1127 1129 1113 1097 1080 1067 1056 1043 1029 1016 1005 994 986 981 985 989 996 1004 1012 1014 1006 991 978 969 961 953 959 971 977 993 1014 1036 1056 1064 1061 1055 1051 1044 1028 1009 1012 1034 1049 1060 1061 1056 1057 1047 1029 1013 1002 998 991 986 986 1000 1018 1026 1023 1018 1013 1011 1008 1006 1010 1016 1025 1034 1039 1044 1050 1056 1054 1049 1053 1062 1076 1089 1105 1119 1132 1146 1161 1176 1191 1205 1220 1236 1250 1257 1251 1242 1232 1224 1219 1218 1215 1207 1205 1204 1197 1191 1184 1175 1164 1160 1159 1163 1175 1187 1195 1206 1223 1236 1251 1265 1266 1254 1241 1224 1203 1183 1161 1138 1117 1100 1086 1074 1082 1095 1105 1110 1117 1119 1119 1114 1104 1095 1083 1072 1061 1078 1097 1116 1142 1166 1185 1201 1218 1237 1256 1279 1299 1305 1295 1272 1248 1228 1208 1188 1168 1146 1120 1091 1059 1031 1009 987 971 966 961 950 938 922 909 922 938 947 958 975 982
974 990 1006 1021 1024 1019 1010 1001 991 981 969 956 948 952 951 944 952 971 992 1012 1033 1055 1078 1103 1129 1141 1125 1109 1110 1108 1089 1069 1054 1040 1037 1046 1067 1086 1103 1121 1132 1130 1114 1097 1082 1070 1057 1044 1031 1022 1011 1004 995 981 976 983 991 998 1001 997 984 971 962 957 954 963 979 994 1001 1017 1037 1058 1073 1077 1071 1066 1057 1037 1020 1022 1039 1059 1074 1074 1068 1061 1046 1029 1014 1011 1010 1003 995 991 992 1006 1010 1008 1003 998 999 999 1009 1019 1028 1038 1049 1056 1060 1064 1071 1070 1065 1068 1076 1084 1097 1111 1123 1135 1148 1163 1178 1192 1207 1222 1235 1246 1249 1243 1233 1221 1210 1205 1203 1202 1193 1188 1185 1180 1172 1162 1156 1147 1143 1143 1152 1166 1179 1189 1201 1213 1223 1239 1255 1264 1261 1246 1227 1205 1184 1163 1139 1117 1099 1083 1066 1074 1078 1086 1095 1100 1103 1101 1094 1085 1075 1064 1053 1063 1081 1101 1119 1139 1160 1178 1193 1211 1232 1252 1275 1294 1298 1285 1265 1244 1224 1203 1179 1156 1134 1111 1084 1056 1033 1014 994 987 988 984 974 961 943 922 905 910 917 928 946 954
976 992 1007 1014 1010 1002 993 986 980 970 957 945 937 940 945 954 958 965 986 1010 1035 1058 1085 1110 1127 1123 1104 1089 1088 1085 1069 1046 1032 1019 1019 1038 1061 1081 1098 1114 1129 1140 1130 1112 1096 1085 1074 1061 1049 1040 1029 1021 1009 994 981 970 978 984 988 987 977 965 958 960 964 967 980 998 1014 1026 1042 1060 1078 1088 1087 1078 1064 1047 1034 1035 1050 1068 1084 1087 1081 1066 1050 1032 1019 1020 1022 1019 1011 1002 993 996 997 996 997 992 998 1007 1020 1033 1043 1052 1063 1072 1076 1080 1085 1086 1083 1083 1089 1099 1108 1115 1125 1137 1149 1162 1178 1193 1208 1222 1235 1248 1240 1232 1224 1213 1202 1195 1190 1184 1178 1170 1163 1160 1151 1141 1134 1131 1126 1131 1146 1162 1175 1184 1196 1205 1216 1231 1247 1257 1255 1239 1218 1196 1176 1155 1131 1107 1087 1072 1057 1055 1064 1071 1078 1079 1083 1082 1079 1071 1061 1049 1050 1066 1085 1103 1116 1131 1149 1168 1185 1203 1226 1247 1269 1290 1286 1277 1260 1242 1225 1204 1180 1153 1130 1108 1082 1056 1038 1018 1003 1004 1010 1006 997 984 964 942 921 904 907 895 915 925
974 989 1002 1004 996 989 980 971 964 954 945 935 932 945 962 978 985 991 1004 1020 1041 1068 1097 1117 1119 1105 1085 1068 1067 1064 1047 1026 1010 999 1018 1039 1061 1082 1101 1115 1127 1137 1142 1130 1116 1105 1093 1079 1069 1058 1048 1038 1023 1008 992 977 967 972 976 977 969 959 961 969 978 982 986 994 1013 1029 1044 1061 1078 1094 1098 1086 1071 1058 1050 1050 1064 1079 1095 1096 1085 1066 1050 1035 1028 1028 1032 1032 1022 1013 1004 1000 1006 1008 1006 1002 1010 1019 1032 1045 1055 1065 1076 1086 1095 1097 1100 1102 1101 1100 1105 1114 1121 1127 1133 1141 1150 1162 1175 1190 1207 1221 1236 1244 1232 1220 1211 1203 1192 1184 1178 1172 1165 1156 1145 1139 1131 1123 1118 1112 1111 1124 1142 1156 1170 1179 1189 1199 1210 1223 1236 1248 1239 1222 1202 1182 1163 1142 1119 1097 1081 1067 1052 1044 1052 1058 1057 1059 1063 1065 1063 1055 1044 1034 1051 1067 1085 1102 1115 1128 1147 1170 1187 1205 1226 1247 1268 1281 1275 1265 1253 1238 1226 1207 1183 1156 1131 1108 1084 1061 1044 1028 1022 1025 1030 1029 1017 995 971 947 928 930 926 913 898 902
966 980 992 993 983 973 964 957 951 942 934 928 936 952 973 995 1011 1019 1029 1042 1059 1078 1105 1115 1101 1083 1063 1044 1042 1045 1028 1008 992 997 1021 1043 1065 1084 1102 1117 1128 1138 1146 1140 1137 1126 1116 1103 1091 1078 1068 1056 1039 1021 1005 987 974 966 966 968 963 959 969 981 991 999 1003 1007 1011 1028 1045 1063 1081 1100 1104 1092 1079 1072 1066 1068 1080 1091 1106 1103 1089 1071 1054 1040 1037 1039 1042 1044 1034 1024 1012 1008 1018 1023 1020 1017 1025 1034 1044 1056 1068 1077 1088 1097 1105 1109 1113 1118 1117 1115 1120 1126 1131 1136 1144 1154 1164 1172 1181 1192 1207 1223 1234 1237 1225 1212 1201 1190 1180 1172 1166 1160 1152 1143 1132 1121 1113 1108 1103 1095 1107 1120 1134 1148 1162 1172 1182 1195 1209 1223 1235 1240 1228 1211 1194 1175 1154 1132 1110 1091 1075 1062 1047 1037 1040 1040 1041 1044 1046 1046 1048 1038 1026 1029 1049 1064 1081 1100 1113 1128 1147 1166 1185 1204 1222 1244 1265 1266 1261 1251 1241 1235 1224 1207 1184 1157 1133 1112 1089 1069 1055 1041 1042 1049 1052 1045 1025 999 972 950 953 957 959 941 927 921
955 966 976 978 971 961 952 943 939 933 927 933 945 962 982 1005 1026 1033 1041 1058 1080 1100 1116 1103 1078 1061 1041 1021 1018 1022 1007 988 975 1001 1026 1049 1070 1087 1101 1114 1128 1133 1132 1129 1124 1119 1118 1116 1107 1099 1089 1076 1058 1038 1019 997 983 972 963 959 958 960 973 987 1002 1012 1019 1022 1023 1032 1050 1069 1089 1108 1110 1098 1094 1088 1083 1085 1096 1104 1113 1110 1095 1079 1063 1051 1049 1051 1053 1056 1048 1035 1021 1015 1029 1038 1037 1029 1036 1048 1059 1070 1081 1088 1097 1107 1114 1119 1124 1130 1129 1128 1131 1136 1141 1148 1158 1168 1177 1188 1196 1206 1219 1232 1232 1225 1217 1205 1192 1180 1169 1162 1155 1146 1138 1129 1118 1107 1099 1094 1087 1088 1102 1113 1127 1141 1158 1170 1183 1197 1212 1227 1240 1240 1222 1203 1188 1171 1148 1124 1103 1086 1068 1055 1044 1034 1028 1025 1027 1032 1032 1031 1031 1020 1008 1024 1044 1060 1077 1097 1110 1123 1139 1159 1178 1195 1215 1235 1246 1246 1242 1233 1226 1227 1223 1208 1186 1162 1139 1121 1098 1081 1063 1059 1064 1072 1071 1048 1025 1001 977 973 979 987 992 978 960 951
944 953 962 965 958 951 944 938 933 927 930 940 955 972 993 1009 1012 1010 1024 1046 1071 1097 1110 1095 1069 1041 1018 1000 995 999 985 968 978 1003 1029 1053 1074 1090 1102 1113 1116 1118 1118 1112 1103 1095 1091 1093 1094 1100 1101 1094 1077 1056 1032 1008 992 980 967 960 954 961 974 991 1004 1015 1026 1035 1037 1047 1061 1080 1101 1119 1120 1112 1111 1105 1100 1103 1113 1121 1125 1113 1099 1086 1072 1064 1063 1063 1066 1069 1061 1045 1030 1028 1038 1053 1049 1044 1049 1062 1072 1082 1091 1098 1106 1115 1123 1130 1136 1141 1142 1141 1142 1146 1152 1161 1172 1181 1190 1200 1209 1218 1229 1233 1225 1212 1202 1199 1187 1171 1160 1152 1142 1132 1122 1114 1103 1093 1086 1080 1072 1084 1099 1111 1123 1139 1156 1170 1184 1199 1212 1227 1239 1235 1216 1199 1185 1168 1147 1122 1101 1082 1064 1055 1048 1042 1034 1028 1026 1020 1017 1016 1012 1003 1001 1019 1038 1055 1073 1089 1103 1118 1135 1154 1171 1187 1206 1222 1229 1227 1222 1213 1209 1214 1219 1209 1194 1171 1150 1131 1111 1092 1080 1079 1084 1085 1071 1048 1024 1003 991 997 1006 1018 1023 1009 993 979
934 943 949 950 946 940 935 931 927 928 935 950 968 984 995 991 982 991 1008 1031 1057 1083 1096 1086 1064 1036 1008 980 973 978 964 956 981 1006 1031 1055 1074 1090 1103 1107 1109 1107 1100 1093 1083 1073 1066 1064 1068 1074 1085 1093 1090 1074 1049 1027 1007 990 976 964 955 961 976 988 1000 1011 1028 1041 1053 1064 1075 1094 1115 1133 1133 1129 1126 1123 1119 1122 1133 1138 1135 1120 1106 1093 1083 1077 1078 1079 1080 1082 1071 1054 1045 1044 1053 1067 1065 1061 1064 1075 1085 1095 1103 1110 1118 1125 1133 1141 1148 1153 1155 1154 1153 1157 1164 1173 1183 1192 1202 1209 1217 1228 1229 1224 1214 1200 1190 1184 1176 1165 1152 1140 1130 1119 1110 1101 1089 1080 1073 1066 1069 1082 1098 1111 1124 1140 1154 1169 1184 1200 1214 1224 1235 1231 1212 1195 1180 1164 1147 1126 1105 1086 1069 1061 1058 1055 1048 1043 1039 1030 1020 1009 998 990 994 1013 1030 1047 1065 1082 1097 1113 1129 1147 1163 1179 1197 1212 1213 1209 1204 1197 1192 1197 1203 1204 1194 1180 1162 1142 1123 1107 1102 1102 1106 1095 1073 1050 1028 1013 1012 1019 1031 1043 1047 1038 1024 999
927 931 935 938 936 931 926 925 924 928 941 959 977 984 978 966 964 979 998 1021 1047 1067 1072 1063 1049 1026 999 972 955 953 946 962 985 1007 1032 1055 1075 1090 1097 1101 1101 1095 1087 1078 1066 1055 1045 1039 1042 1051 1061 1073 1081 1077 1065 1047 1023 1001 982 964 955 962 975 983 993 1008 1029 1051 1069 1081 1093 1109 1128 1141 1147 1143 1145 1142 1138 1140 1150 1154 1145 1130 1116 1104 1098 1094 1094 1094 1095 1094 1081 1067 1062 1061 1070 1082 1083 1080 1080 1089 1100 1110 1117 1123 1131 1139 1148 1154 1160 1167 1168 1167 1165 1168 1175 1182 1191 1201 1210 1217 1225 1229 1222 1211 1201 1187 1178 1172 1164 1155 1144 1132 1117 1107 1099 1087 1074 1063 1057 1056 1069 1083 1098 1113 1128 1141 1154 1167 1183 1200 1214 1224 1235 1229 1212 1194 1178 1164 1150 1134 1115 1097 1081 1072 1068 1067 1061 1053 1049 1042 1031 1018 1003 989 985 1003 1019 1036 1057 1078 1095 1109 1123 1139 1157 1173 1191 1203 1200 1195 1191 1184 1177 1177 1183 1186 1189 1182 1171 1152 1133 1128 1123 1124 1115 1096 1079 1062 1043 1032 1034 1039 1050 1060 1068 1062 1043 1019
923 924 927 929 929 925 922 923 926 934 950 967 974 965 952 947 960 978 998 1021 1041 1049 1042 1033 1020 1002 983 958 939 935 946 968 989 1008 1030 1053 1073 1089 1095 1096 1086 1079 1072 1061 1051 1041 1031 1021 1019 1027 1037 1050 1060 1061 1056 1048 1028 1004 981 963 954 961 969 976 992 1014 1038 1062 1080 1091 1103 1112 1124 1135 1143 1158 1161 1161 1156 1161 1170 1170 1158 1143 1132 1124 1118 1112 1112 1112 1112 1111 1094 1086 1082 1083 1087 1094 1100 1101 1100 1106 1116 1128 1133 1138 1146 1154 1164 1168 1170 1177 1182 1182 1180 1181 1184 1190 1199 1208 1217 1223 1225 1221 1212 1202 1190 1175 1164 1157 1150 1142 1135 1125 1108 1096 1085 1073 1059 1047 1040 1052 1067 1082 1097 1112 1128 1142 1154 1167 1180 1196 1210 1221 1234 1235 1221 1203 1186 1171 1155 1141 1127 1114 1100 1088 1081 1079 1075 1066 1060 1051 1041 1027 1010 993 980 991 1009 1028 1050 1072 1089 1104 1119 1136 1152 1168 1183 1191 1187 1182 1180 1173 1163 1158 1160 1166 1172 1175 1175 1163 1153 1151 1146 1142 1121 1105 1090 1074 1057 1053 1057 1061 1068 1077 1083 1078 1059 1038
923 921 922 924 925 923 922 925 933 944 957 963 956 942 932 944 963 983 1003 1022 1028 1021 1011 998 988 974 956 940 928 934 955 974 994 1014 1034 1052 1072 1087 1098 1089 1076 1065 1055 1045 1035 1025 1014 1004 999 1005 1015 1030 1041 1037 1033 1032 1021 1000 976 958 952 958 964 982 1003 1027 1050 1066 1076 1088 1095 1103 1119 1129 1146 1160 1172 1177 1177 1184 1193 1186 1171 1163 1153 1144 1137 1131 1130 1129 1131 1124 1117 1108 1103 1103 1104 1109 1115 1121 1122 1124 1133 1145 1149 1155 1163 1170 1178 1180 1183 1190 1196 1197 1195 1194 1196 1200 1206 1214 1223 1225 1220 1209 1200 1189 1175 1160 1149 1141 1135 1131 1127 1116 1097 1080 1069 1058 1047 1035 1034 1048 1063 1079 1092 1106 1124 1140 1155 1167 1179 1193 1207 1220 1236 1244 1230 1211 1195 1180 1164 1149 1139 1130 1117 1104 1098 1096 1091 1081 1071 1061 1049 1034 1014 993 975 983 1004 1024 1045 1066 1082 1097 1115 1134 1148 1162 1177 1178 1174 1171 1168 1159 1147 1140 1140 1147 1153 1159 1165 1168 1163 1171 1160 1145 1130 1117 1102 1085 1070 1072 1077 1082 1086 1093 1101 1092 1074 1054
929 924 921 921 922 923 924 929 939 950 954 948 936 927 935 951 972 990 1003 1009 1004 992 980 970 958 948 937 926 927 943 963 983 1000 1021 1041 1057 1071 1087 1091 1087 1072 1057 1045 1032 1019 1007 999 990 984 988 1001 1016 1019 1012 1007 1007 1000 988 967 952 950 961 979 1000 1020 1039 1051 1057 1068 1077 1085 1102 1115 1130 1145 1159 1171 1182 1196 1203 1208 1199 1192 1186 1177 1165 1157 1151 1149 1148 1149 1145 1139 1131 1125 1123 1124 1130 1138 1145 1145 1143 1148 1160 1166 1174 1183 1188 1194 1197 1200 1206 1212 1213 1213 1213 1214 1216 1219 1222 1225 1222 1217 1206 1191 1175 1160 1147 1137 1129 1123 1123 1118 1106 1087 1069 1057 1046 1034 1024 1034 1047 1063 1078 1092 1105 1123 1140 1154 1166 1180 1194 1209 1224 1240 1253 1243 1226 1209 1193 1177 1164 1154 1145 1133 1122 1116 1111 1103 1094 1083 1068 1054 1039 1018 994 974 973 996 1019 1041 1060 1074 1091 1111 1127 1139 1154 1169 1165 1158 1157 1154 1143 1129 1121 1122 1127 1133 1141 1146 1149 1160 1169 1168 1156 1140 1127 1113 1098 1090 1092 1095 1100 1103 1109 1114 1107 1087 1066
936 928 922 921 921 923 928 933 940 945 941 932 924 930 944 961 979 987 983 981 977 965 952 946 938 931 926 930 940 955 974 994 1012 1030 1047 1057 1071 1082 1083 1076 1065 1051 1036 1019 1005 995 985 976 970 977 992 999 998 990 982 980 975 971 958 948 956 972 989 1008 1029 1035 1038 1047 1056 1065 1082 1094 1114 1129 1142 1156 1167 1181 1198 1214 1224 1222 1214 1208 1199 1188 1181 1173 1172 1171 1172 1166 1159 1150 1145 1144 1147 1153 1162 1170 1171 1168 1170 1180 1189 1197 1206 1206 1212 1214 1215 1219 1227 1231 1232 1230 1228 1227 1225 1222 1214 1208 1204 1197 1184 1168 1147 1134 1126 1119 1113 1111 1106 1096 1081 1062 1050 1037 1024 1020 1033 1046 1063 1080 1095 1110 1126 1141 1154 1168 1182 1197 1213 1227 1242 1258 1257 1245 1227 1210 1194 1182 1170 1160 1148 1136 1130 1120 1108 1097 1086 1072 1057 1041 1022 999 976 966 987 1010 1032 1047 1065 1085 1102 1115 1128 1144 1160 1157 1142 1136 1132 1124 1110 1104 1105 1109 1114 1121 1126 1133 1150 1159 1164 1157 1148 1137 1125 1112 1110 1113 1117 1121 1123 1128 1131 1121 1100 1078
940 930 923 920 921 923 928 933 934 934 929 923 925 937 952 967 971 965 955 954 954 947 940 932 927 923 929 941 955 971 988 1005 1022 1034 1042 1051 1058 1067 1072 1064 1051 1038 1026 1009 995 983 973 963 961 973 982 982 978 969 962 960 957 954 949 949 959 971 984 1003 1014 1015 1024 1034 1043 1060 1075 1094 1113 1128 1141 1156 1171 1188 1207 1224 1239 1243 1234 1225 1217 1207 1200 1194 1195 1195 1191 1186 1180 1174 1169 1167 1169 1174 1183 1191 1195 1196 1198 1204 1214 1220 1227 1225 1228 1230 1228 1228 1232 1232 1229 1225 1221 1218 1214 1208 1200 1192 1187 1180 1171 1162 1143 1125 1115 1109 1103 1097 1092 1084 1072 1057 1043 1030 1017 1019 1032 1048 1065 1082 1097 1112 1127 1141 1155 1171 1186 1201 1219 1233 1248 1267 1259 1244 1229 1213 1196 1185 1176 1166 1157 1145 1134 1121 1105 1093 1083 1072 1059 1042 1023 1004 982 965 978 1001 1020 1036 1055 1074 1091 1103 1118 1136 1150 1149 1133 1117 1110 1102 1091 1086 1089 1092 1095 1103 1110 1126 1138 1144 1147 1150 1147 1140 1134 1127 1128 1132 1137 1140 1142 1146 1151 1135 1113 1089
937 928 921 921 923 923 927 930 928 926 923 923 932 944 954 958 952 941 935 937 939 935 931 928 925 929 940 954 967 981 994 1010 1019 1027 1030 1032 1036 1047 1054 1052 1039 1024 1012 999 984 972 960 954 957 967 970 967 961 953 948 947 947 947 949 951 954 963 976 989 991 997 1008 1017 1036 1052 1073 1095 1114 1132 1147 1164 1180 1196 1214 1231 1245 1249 1244 1238 1232 1225 1219 1214 1215 1216 1210 1208 1203 1197 1193 1189 1192 1193 1196 1201 1202 1218 1225 1227 1232 1235 1235 1232 1233 1229 1222 1217 1218 1215 1210 1208 1206 1202 1199 1192 1185 1178 1170 1161 1151 1146 1135 1121 1107 1100 1093 1086 1080 1071 1061 1051 1037 1024 1011 1018 1033 1050 1067 1082 1097 1113 1128 1142 1158 1177 1193 1206 1224 1240 1254 1263 1249 1233 1217 1203 1187 1172 1162 1153 1152 1142 1134 1122 1105 1090 1079 1069 1058 1041 1022 1006 986 964 972 994 1014 1031 1046 1063 1081 1095 1112 1130 1144 1142 1125 1109 1092 1082 1074 1071 1074 1077 1081 1089 1107 1119 1130 1128 1131 1135 1134 1134 1136 1137 1142 1148 1152 1154 1154 1159 1160 1146 1122 1095
929 924 920 921 924 922 924 926 925 923 922 926 936 946 948 944 934 925 922 925 926 924 924 924 930 936 946 957 966 974 986 999 1009 1010 1009 1011 1016 1025 1036 1036 1027 1011 996 983 972 961 952 948 954 958 957 952 949 944 944 945 950 955 961 959 955 956 966 969 974 982 993 1009 1032 1056 1079 1103 1123 1141 1156 1172 1188 1202 1219 1236 1242 1236 1231 1235 1237 1237 1235 1229 1224 1221 1220 1215 1205 1198 1190 1186 1183 1182 1182 1182 1191 1207 1222 1233 1225 1217 1217 1213 1214 1213 1206 1198 1196 1194 1190 1188 1187 1184 1181 1176 1170 1163 1153 1141 1132 1126 1120 1110 1102 1090 1083 1077 1070 1060 1050 1043 1031 1017 1004 1016 1033 1051 1066 1080 1095 1112 1127 1142 1158 1176 1193 1205 1223 1240 1256 1260 1244 1222 1203 1187 1173 1159 1149 1138 1134 1131 1130 1119 1102 1087 1076 1066 1054 1038 1021 1005 986 965 965 985 1005 1024 1040 1060 1079 1095 1112 1129 1144 1139 1121 1104 1084 1066 1057 1056 1058 1061 1065 1082 1100 1112 1111 1110 1115 1119 1120 1119 1128 1142 1152 1155 1156 1159 1151 1157 1157 1150 1125 1098
922 919 918 920 922 920 919 922 922 923 924 929 939 944 939 932 923 917 916 918 918 919 920 925 930 934 940 947 953 960 970 982 993 996 992 992 996 1007 1018 1022 1015 999 982 969 961 952 946 947 950 950 948 944 941 941 945 953 964 972 974 971 965 956 955 966 980 994 1010 1031 1046 1069 1092 1114 1133 1149 1164 1179 1194 1208 1224 1231 1231 1222 1214 1217 1223 1229 1231 1222 1207 1201 1200 1194 1183 1175 1167 1163 1161 1161 1162 1169 1180 1194 1208 1213 1207 1197 1195 1193 1192 1194 1188 1179 1174 1171 1169 1167 1165 1163 1160 1157 1152 1146 1136 1124 1117 1113 1108 1100 1091 1085 1072 1066 1061 1054 1043 1033 1022 1009 1000 1013 1031 1048 1062 1075 1092 1109 1125 1141 1155 1174 1193 1207 1227 1248 1262 1264 1243 1220 1196 1172 1158 1144 1134 1122 1116 1117 1115 1110 1099 1086 1076 1064 1051 1036 1021 1006 988 967 959 976 997 1015 1038 1057 1074 1092 1108 1124 1138 1138 1121 1102 1079 1058 1042 1040 1041 1044 1057 1074 1091 1095 1093 1091 1096 1102 1106 1108 1120 1134 1149 1156 1154 1148 1143 1146 1151 1144 1123 1096
922 919 919 920 922 920 919 921 921 922 926 933 938 937 929 921 915 913 914 917 918 920 921 924 927 930 932 937 941 946 955 967 978 982 979 978 980 991 1004 1011 1003 990 973 959 952 945 943 945 946 946 944 942 940 944 953 969 984 992 988 982 972 968 959 970 990 1009 1031 1055 1071 1085 1101 1119 1136 1153 1168 1183 1197 1210 1220 1224 1218 1207 1199 1200 1205 1211 1214 1203 1190 1181 1173 1169 1157 1148 1145 1144 1143 1143 1151 1161 1171 1184 1195 1197 1187 1177 1175 1173 1171 1170 1166 1159 1150 1147 1145 1143 1141 1138 1138 1139 1136 1131 1122 1111 1105 1100 1097 1092 1083 1074 1067 1054 1049 1043 1033 1022 1011 1000 998 1012 1027 1043 1057 1071 1089 1106 1121 1138 1153 1173 1195 1213 1231 1252 1269 1268 1242 1217 1194 1172 1150 1131 1117 1108 1102 1103 1100 1100 1095 1086 1075 1063 1050 1036 1020 1006 989 966 953 970 989 1008 1032 1049 1065 1082 1100 1115 1132 1138 1120 1099 1077 1057 1036 1026 1026 1035 1050 1066 1075 1078 1074 1073 1075 1082 1089 1098 1112 1127 1142 1146 1146 1140 1134 1135 1139 1136 1119 1092
930 924 922 921 923 922 921 920 918 919 925 931 935 930 921 912 908 911 918 924 924 924 923 923 925 926 927 929 933 938 945 955 965 968 967 965 968 979 991 998 994 982 967 954 946 943 944 944 944 944 945 945 948 954 968 988 1004 1008 1000 987 982 979 965 967 987 1010 1034 1059 1082 1098 1112 1120 1135 1149 1165 1181 1194 1207 1210 1209 1202 1193 1185 1183 1187 1190 1194 1185 1173 1161 1151 1144 1134 1127 1125 1126 1128 1134 1145 1157 1169 1179 1190 1181 1170 1160 1156 1154 1150 1150 1142 1135 1125 1121 1119 1118 1116 1115 1119 1123 1122 1119 1114 1101 1093 1087 1084 1083 1075 1063 1054 1047 1036 1029 1019 1009 998 989 994 1010 1027 1043 1056 1068 1086 1102 1118 1134 1148 1165 1189 1210 1231 1251 1270 1267 1242 1218 1196 1175 1150 1125 1106 1097 1090 1086 1084 1088 1090 1083 1076 1065 1052 1039 1023 1009 994 970 952 965 985 1004 1025 1042 1057 1072 1089 1107 1127 1134 1119 1096 1075 1056 1037 1020 1017 1029 1041 1049 1056 1057 1056 1054 1056 1062 1070 1087 1103 1119 1131 1135 1136 1130 1123 1126 1130 1129 1113 1089
934 926 923 922 922 922 920 918 917 919 924 929 929 925 917 908 908 914 923 929 931 929 925 923 923 924 923 924 926 932 937 946 955 957 955 956 959 970 980 985 981 970 960 950 943 942 945 947 949 950 953 955 958 969 984 1006 1022 1021 1009 995 993 977 980 980 981 1003 1026 1049 1072 1089 1099 1111 1125 1139 1155 1170 1186 1194 1197 1193 1186 1178 1169 1166 1167 1168 1172 1166 1152 1140 1128 1120 1113 1108 1105 1108 1121 1131 1144 1157 1170 1180 1179 1167 1155 1146 1138 1135 1129 1127 1117 1109 1101 1096 1094 1093 1092 1094 1100 1105 1105 1103 1099 1089 1081 1074 1071 1069 1065 1056 1045 1034 1026 1016 1007 997 986 977 992 1010 1028 1043 1056 1067 1081 1098 1114 1129 1144 1163 1186 1208 1230 1250 1267 1270 1243 1219 1198 1176 1150 1123 1102 1089 1080 1074 1072 1076 1079 1079 1075 1071 1058 1042 1028 1012 997 974 953 960 981 999 1019 1035 1049 1064 1080 1099 1120 1130 1113 1091 1072 1054 1035 1017 1012 1021 1027 1032 1036 1036 1038 1037 1039 1045 1059 1076 1093 1111 1117 1122 1127 1117 1110 1115 1119 1122 1107 1087
936 928 927 925 924 922 920 917 916 918 923 924 922 919 913 912 914 921 929 935 936 932 926 924 925 924 923 921 922 928 931 939 947 949 948 946 951 961 971 973 966 957 950 944 940 943 948 954 960 964 968 968 975 987 1004 1025 1038 1031 1014 1011 997 992 998 996 994 1003 1023 1046 1066 1081 1094 1106 1121 1134 1150 1165 1174 1180 1178 1174 1168 1159 1149 1144 1143 1145 1147 1147 1134 1120 1107 1099 1093 1087 1085 1095 1111 1124 1138 1152 1168 1177 1167 1153 1141 1132 1119 1111 1104 1100 1092 1084 1077 1072 1071 1072 1072 1074 1079 1084 1085 1085 1083 1077 1071 1066 1059 1055 1053 1047 1038 1027 1016 1006 999 989 977 977 995 1011 1028 1043 1056 1068 1083 1096 1110 1125 1142 1163 1187 1208 1229 1251 1269 1274 1249 1222 1198 1177 1150 1124 1102 1081 1072 1068 1066 1068 1071 1072 1075 1072 1059 1043 1026 1011 993 973 952 952 974 991 1009 1025 1041 1058 1073 1090 1109 1121 1107 1087 1069 1050 1031 1012 1000 1009 1014 1019 1023 1024 1024 1023 1025 1033 1049 1068 1084 1098 1102 1110 1121 1105 1099 1106 1110 1115 1105 1086
938 935 933 928 924 921 919 917 916 915 917 918 914 911 916 918 922 930 939 942 940 933 927 927 928 927 925 921 922 927 930 935 942 944 943 942 943 952 959 960 954 948 943 939 941 948 956 965 973 978 982 987 995 1008 1024 1043 1048 1033 1028 1021 1011 1008 1016 1015 1019 1022 1030 1048 1065 1080 1093 1105 1120 1133 1149 1161 1167 1163 1158 1153 1147 1137 1125 1117 1116 1118 1120 1124 1114 1100 1088 1079 1071 1065 1067 1085 1103 1119 1133 1148 1164 1175 1160 1141 1127 1115 1099 1087 1079 1074 1068 1060 1054 1050 1050 1052 1053 1056 1060 1063 1066 1068 1069 1070 1064 1058 1052 1044 1040 1036 1028 1020 1011 1000 989 980 970 979 994 1008 1025 1042 1056 1067 1081 1098 1115 1127 1142 1165 1186 1205 1226 1248 1270 1276 1256 1228 1203 1181 1153 1126 1103 1082 1065 1062 1060 1061 1064 1065 1066 1065 1057 1041 1024 1007 989 971 952 943 963 982 998 1013 1031 1050 1066 1082 1098 1113 1104 1085 1067 1047 1028 1009 993 997 1003 1008 1014 1016 1013 1010 1010 1026 1041 1060 1074 1079 1085 1101 1109 1094 1089 1096 1103 1108 1104 1085
948 945 938 927 920 918 917 917 916 914 914 913 908 914 920 925 933 942 948 948 943 936 931 932 934 933 928 923 921 925 929 933 936 938 939 939 940 943 946 947 945 942 939 940 946 956 967 975 984 991 997 1005 1015 1028 1044 1059 1053 1041 1040 1030 1024 1025 1036 1037 1043 1044 1050 1058 1067 1081 1095 1108 1122 1134 1146 1153 1149 1143 1135 1129 1123 1116 1106 1094 1089 1090 1096 1101 1095 1082 1071 1059 1051 1045 1058 1078 1099 1116 1133 1149 1166 1167 1153 1133 1114 1096 1081 1068 1057 1051 1047 1040 1034 1031 1029 1032 1034 1037 1040 1044 1048 1052 1056 1061 1062 1051 1045 1038 1030 1025 1017 1007 999 991 980 969 967 981 997 1010 1025 1040 1052 1065 1079 1097 1118 1135 1149 1165 1182 1202 1224 1247 1269 1279 1264 1234 1208 1184 1158 1129 1105 1084 1063 1055 1053 1055 1057 1057 1057 1055 1047 1035 1020 1005 989 974 956 940 957 977 991 1002 1019 1039 1057 1074 1090 1106 1105 1084 1066 1046 1027 1010 990 987 992 999 1006 1008 1002 997 1000 1018 1036 1049 1058 1061 1069 1090 1094 1080 1076 1085 1094 1100 1102 1088
959 954 943 930 921 919 918 917 917 914 912 908 907 916 923 931 943 953 955 952 947 942 936 938 942 940 932 924 920 922 926 929 932 933 936 940 939 938 938 938 938 939 939 943 950 960 969 979 990 998 1007 1019 1030 1045 1060 1070 1058 1055 1045 1042 1039 1043 1055 1056 1063 1064 1069 1074 1081 1093 1105 1116 1127 1139 1148 1151 1141 1129 1115 1106 1099 1094 1087 1078 1066 1065 1075 1079 1077 1066 1054 1042 1031 1027 1049 1069 1090 1110 1127 1147 1165 1167 1151 1131 1110 1092 1073 1056 1041 1031 1025 1018 1012 1011 1010 1013 1016 1018 1021 1026 1032 1038 1045 1052 1056 1048 1036 1031 1023 1015 1007 996 989 979 969 957 966 982 998 1013 1028 1040 1047 1060 1077 1096 1116 1135 1154 1171 1186 1201 1224 1246 1269 1285 1269 1239 1213 1188 1162 1132 1109 1088 1067 1050 1049 1050 1050 1049 1049 1046 1040 1028 1012 1001 988 973 956 935 950 968 982 994 1011 1030 1049 1066 1084 1101 1109 1086 1069 1050 1032 1016 997 980 983 990 997 999 995 986 995 1015 1032 1038 1042 1046 1058 1079 1081 1069 1064 1073 1082 1090 1093 1095
970 962 948 934 924 921 918 917 916 912 908 908 914 920 930 942 955 961 961 958 952 945 942 947 951 948 938 928 922 922 924 927 929 932 935 939 939 937 936 937 938 938 939 943 948 956 963 972 982 995 1009 1020 1035 1048 1067 1075 1073 1067 1059 1057 1057 1062 1074 1073 1079 1081 1087 1092 1099 1110 1121 1132 1144 1153 1155 1146 1136 1124 1108 1092 1081 1076 1069 1061 1052 1046 1051 1057 1058 1050 1039 1025 1013 1019 1042 1062 1086 1108 1126 1149 1168 1171 1153 1133 1113 1094 1077 1060 1044 1030 1017 1004 991 989 991 992 995 999 1003 1009 1016 1024 1033 1042 1045 1043 1032 1024 1017 1007 998 989 980 970 959 956 967 982 999 1015 1029 1040 1047 1058 1076 1096 1115 1133 1154 1177 1198 1210 1225 1247 1269 1289 1272 1244 1218 1192 1166 1139 1115 1093 1073 1049 1045 1046 1044 1042 1039 1034 1029 1019 1006 994 980 968 953 935 940 957 972 988 1006 1024 1042 1059 1079 1096 1109 1094 1076 1058 1040 1023 1005 989 976 980 985 988 986 977 991 1010 1022 1025 1025 1031 1048 1068 1071 1059 1050 1059 1069 1077 1082 1092
980 969 954 938 928 922 918 916 916 910 909 919 925 932 943 957 968 969 966 962 956 951 952 961 964 957 944 933 928 927 927 929 930 933 936 937 939 941 943 945 948 948 944 942 944 950 955 961 970 983 999 1013 1027 1043 1061 1075 1083 1075 1075 1074 1075 1082 1091 1090 1096 1098 1104 1110 1117 1127 1137 1146 1157 1161 1155 1143 1131 1120 1107 1091 1077 1065 1055 1046 1037 1030 1032 1035 1039 1034 1022 1008 998 1014 1037 1059 1081 1103 1123 1146 1168 1172 1155 1136 1120 1103 1087 1071 1056 1043 1031 1018 1004 991 981 973 975 978 986 994 1001 1012 1022 1031 1035 1033 1026 1017 1009 1000 991 983 973 962 954 963 974 986 1000 1014 1029 1042 1051 1061 1078 1095 1115 1134 1155 1179 1203 1221 1235 1253 1275 1288 1275 1248 1221 1195 1170 1145 1120 1098 1078 1054 1040 1039 1036 1033 1029 1022 1017 1009 996 986 974 962 952 935 937 949 964 982 1000 1018 1035 1053 1073 1092 1108 1102 1083 1064 1047 1031 1015 1000 985 971 974 978 975 968 985 1003 1012 1011 1009 1014 1036 1060 1063 1048 1038 1045 1055 1064 1072 1087
982 975 959 943 931 922 917 914 911 909 921 930 938 947 960 974 979 977 972 967 966 963 967 975 976 965 951 938 932 931 932 934 935 936 936 936 942 950 955 960 963 961 957 954 953 954 953 951 958 970 988 1002 1016 1033 1051 1067 1082 1090 1092 1092 1092 1100 1109 1107 1115 1122 1123 1127 1134 1143 1153 1162 1165 1160 1150 1137 1125 1115 1105 1092 1079 1066 1052 1037 1024 1017 1016 1017 1018 1016 1005 992 989 1008 1030 1053 1075 1096 1117 1139 1160 1176 1169 1150 1132 1116 1100 1086 1071 1057 1047 1034 1018 1005 994 983 972 962 969 976 985 997 1008 1018 1026 1024 1016 1008 1001 994 984 977 964 953 952 966 981 991 1003 1016 1030 1042 1051 1061 1078 1096 1117 1138 1157 1180 1205 1227 1246 1264 1284 1292 1280 1252 1225 1198 1173 1149 1124 1100 1080 1057 1038 1031 1026 1023 1019 1013 1006 1000 988 979 968 957 948 937 935 944 958 975 994 1012 1030 1048 1067 1088 1107 1107 1088 1070 1055 1040 1025 1009 993 978 965 966 966 961 977 995 1003 999 995 1001 1025 1051 1055 1040 1029 1032 1040 1050 1062 1081
976 972 960 944 930 920 914 906 904 919 929 940 953 964 976 984 987 983 977 978 979 977 983 990 988 974 957 941 933 933 938 943 945 943 941 938 944 959 970 979 983 979 976 972 971 972 969 962 961 962 978 993 1007 1023 1041 1060 1079 1100 1107 1107 1109 1117 1127 1124 1129 1135 1137 1142 1146 1151 1157 1161 1162 1155 1145 1134 1122 1111 1101 1091 1079 1067 1053 1039 1025 1012 1000 998 998 997 989 977 985 1004 1026 1048 1070 1093 1114 1136 1156 1174 1173 1158 1140 1125 1112 1099 1086 1074 1064 1049 1034 1021 1009 997 985 973 961 958 967 981 995 1006 1018 1018 1010 1001 994 987 978 969 956 946 953 970 986 998 1007 1019 1034 1044 1051 1063 1080 1098 1121 1144 1164 1184 1209 1231 1252 1273 1289 1295 1282 1257 1231 1204 1177 1152 1128 1105 1085 1065 1044 1026 1020 1015 1009 1005 998 991 981 971 960 948 941 934 932 941 955 970 988 1007 1026 1044 1061 1082 1102 1109 1094 1077 1063 1049 1035 1018 1002 986 972 961 957 955 969 987 993 990 985 993 1016 1042 1049 1034 1020 1019 1029 1039 1053 1073
962 964 955 939 925 915 906 895 913 923 935 949 963 978 989 994 995 990 989 990 991 992 997 1002 1000 984 965 948 937 937 946 955 960 957 952 949 953 966 981 996 1002 1002 997 994 994 994 990 986 980 977 977 983 999 1015 1033 1055 1078 1103 1119 1121 1124 1131 1139 1135 1133 1134 1137 1138 1138 1139 1144 1151 1153 1149 1141 1131 1120 1109 1100 1091 1080 1069 1058 1046 1032 1020 1008 997 985 977 972 967 981 1002 1022 1041 1060 1081 1102 1122 1142 1161 1172 1165 1147 1134 1123 1111 1097 1084 1075 1064 1052 1039 1025 1012 1000 986 971 956 953 968 983 995 1007 1014 1004 995 989 984 973 963 951 944 955 970 985 999 1011 1022 1039 1047 1056 1069 1086 1104 1126 1149 1169 1188 1212 1235 1253 1276 1287 1293 1281 1262 1239 1214 1188 1162 1137 1115 1096 1074 1052 1033 1017 1009 1003 998 992 986 975 964 954 943 935 930 927 939 955 969 986 1004 1022 1040 1057 1076 1095 1110 1099 1084 1070 1058 1045 1028 1011 995 980 969 955 948 961 977 982 980 975 983 1008 1034 1043 1029 1011 1007 1019 1029 1046 1068
946 949 946 933 918 908 891 902 913 924 937 952 971 988 999 1004 1003 1002 1002 1003 1006 1010 1014 1014 1007 993 977 961 949 943 952 966 974 976 971 969 972 979 992 1008 1019 1023 1020 1017 1017 1018 1015 1010 1004 999 995 996 997 1009 1030 1057 1085 1111 1131 1136 1137 1139 1134 1125 1123 1120 1120 1121 1120 -9999 -9999 1136 1141 1143 1139 1130 1121 1113 1105 1096 1086 1077 1066 1055 1041 1029 1019 1008 995 981 965 961 973 990 1008 1024 1041 1062 1083 1104 1125 1142 1157 1166 1156 1142 1131 1121 1110 1098 1087 1077 1068 1057 1043 1029 1015 999 982 966 950 953 967 980 993 1001 997 989 984 980 970 959 950 943 955 969 983 996 1009 1023 1038 1052 1062 1077 1096 1113 1134 1156 1175 1194 1217 1237 1256 1278 1281 1281 1279 1264 1247 1226 1201 1176 1150 1128 1108 1085 1062 1042 1026 1011 1000 995 989 983 970 956 949 939 936 931 922 936 954 970 988 1003 1019 1036 1053 1071 1087 1102 1104 1091 1077 1066 1054 1036 1020 1002 985 972 956 943 952 965 968 968 966 977 1001 1027 1036 1023 1007 999 1008 1018 1037 1063
930 934 935 926 912 897 892 909 918 924 936 955 975 995 1009 1013 1015 1016 1016 1018 1022 1027 1031 1028 1018 1005 991 975 962 954 958 975 990 996 995 995 998 1004 1013 1025 1037 1046 1046 1045 1044 1043 1042 1038 1033 1026 1019 1017 1017 1025 1040 1062 1091 1115 1138 1150 1143 1131 1120 1112 1108 1105 1104 1104 -9999 -9999 -9999 -9999 1125 1129 1130 1128 1124 1118 1111 1102 1094 1085 1074 1063 1050 1038 1027 1016 1001 983 965 954 962 977 992 1008 1026 1047 1071 1093 1114 1131 1144 1157 1160 1154 1144 1136 1126 1114 1102 1091 1081 1071 1058 1043 1028 1011 992 975 958 940 950 965 979 989 989 983 976 972 964 956 947 942 956 969 980 992 1004 1017 1034 1052 1070 1083 1104 1123 1142 1162 1182 1201 1221 1239 1256 1271 1268 1267 1269 1268 1258 1240 1214 1190 1165 1143 1122 1100 1075 1054 1035 1020 1011 999 985 978 968 954 947 942 942 937 926 933 953 968 986 1001 1017 1033 1050 1066 1080 1096 1105 1095 1082 1068 1055 1038 1020 1004 984 968 951 934 945 953 957 959 959 975 995 1015 1025 1015 1003 989 997 1006 1028 1056
915 920 923 917 904 883 899 916 926 932 940 958 979 1002 1017 1024 1028 1030 1031 1032 1036 1042 1046 1041 1033 1022 1008 993 980 974 973 982 1001 1014 1021 1023 1028 1034 1041 1052 1063 1072 1074 1074 1073 1072 1071 1066 1060 1051 1046 1044 1043 1052 1067 1084 1105 1123 1143 1146 1131 1117 1107 1100 1094 -9999 -9999 -9999 -9999 -9999 -9999 -9999 -9999 -9999 -9999 -9999 1117 1118 1113 1102 1094 1087 1078 1066 1051 1039 1027 1015 1000 984 966 950 950 964 979 997 1014 1035 1057 1080 1099 1114 1126 1140 1149 1152 1150 1142 1137 1128 1117 1106 1093 1083 1069 1054 1039 1021 1002 983 964 946 937 953 968 978 980 976 970 965 958 949 940 942 956 969 979 990 1000 1011 1029 1052 1074 1092 1109 1129 1147 1166 1187 1205 1222 1239 1253 1262 1259 1260 1262 1263 1266 1257 1228 1202 1178 1155 1134 1113 1090 1067 1046 1030 1018 1005 991 976 966 956 948 948 948 940 929 934 952 966 981 997 1013 1029 1046 1062 1077 1094 1105 1098 1082 1068 1054 1036 1015 995 979 963 945 932 933 938 944 947 953 972 990 1003 1012 1007 997 982 986 995 1022 1050
901 905 910 908 890 884 905 920 935 945 952 965 987 1009 1026 1034 1039 1042 1043 1045 1049 1056 1060 1057 1048 1039 1027 1013 1001 995 994 999 1009 1029 1043 1052 1058 1063 1070 1079 1091 1092 1092 1092 1086 1082 1082 1080 1078 1075 1077 1077 1076 1085 1100 1112 1128 1142 1155 1143 1124 -9999 -9999 -9999 -9999 -9999 -9999 -9999 -9999 -9999 -9999 -9999 -9999 -9999 -9999 -9999 -9999 1103 1098 1089 1081 1073 1064 1058 1048 1037 1026 1012 998 982 964 948 942 954 968 984 1001 1021 1043 1064 1083 1098 1110 1122 1132 1136 1133 1131 1129 1126 1122 1116 1101 1089 1076 1061 1045 1029 1011 991 973 955 936 945 960 971 974 970 966 960 952 944 936 943 955 967 979 990 1001 1010 1029 1052 1075 1096 1115 1137 1150 1171 1192 1209 1226 1244 1259 1259 1255 1248 1250 1250 1253 1256 1248 1214 1191 1167 1145 1126 1103 1081 1059 1042 1026 1011 996 980 968 959 955 955 954 940 927 934 948 961 977 995 1010 1024 1041 1059 1076 1092 1105 1099 1083 1067 1053 1034 1012 991 974 962 946 935 923 922 928 931 947 965 985 995 1003 998 987 972 973 986 1016 1046
906 890 898 897 879 892 914 928 945 960 970 983 996 1013 1023 1027 1034 1043 1052 1060 1064 1069 1076 1073 1066 1058 1046 1033 1020 1014 1016 1021 1031 1042 1060 1076 1083 1085 1082 1085 1084 1081 1080 1075 1064 1056 1056 1058 1063 1078 1091 1101 1110 1119 1131 1138 1151 1162 1159 1141 -9999 -9999 -9999 -9999 -9999 -9999 -9999 -9999 -9999 -9999 -9999 -9999 -9999 -9999 -9999 -9999 -9999 1089 1084 1074 1064 1056 1048 1040 1035 1031 1023 1009 994 980 965 948 937 944 959 977 995 1012 1029 1047 1063 1076 1090 1104 1114 1119 1117 1113 1113 1109 1109 1110 1100 1087 1075 1063 1049 1035 1019 1001 984 964 945 938 953 967 970 967 961 953 945 937 932 942 954 965 977 990 1004 1016 1031 1053 1074 1097 1121 1144 1159 1175 1197 1214 1232 1251 1267 1255 1244 1232 1226 1224 1225 1228 1234 1238 1209 1185 1162 1141 1118 1094 1073 1053 1034 1017 1002 985 975 964 962 962 957 942 928 931 945 959 976 996 1009 1023 1040 1058 1076 1095 1108 1102 1084 1064 1049 1035 1019 1004 990 977 963 950 937 926 914 923 940 955 972 985 996 986 974 958 959 981 1013 1047
913 896 882 885 877 902 922 938 956 971 982 989 997 1002 1007 1013 1023 1034 1046 1059 1070 1079 1084 1086 1082 1076 1066 1054 1043 1037 1040 1045 1054 1065 1077 1087 1086 1076 1066 1062 1060 1055 1053 1047 1034 1028 1029 1036 1051 1067 1080 1092 1104 1117 1130 1138 1149 1161 1156 1140 -9999 -9999 -9999 -9999 -9999 -9999 -9999 -9999 -9999 -9999 -9999 -9999 -9999 -9999 -9999 -9999 1071 1070 1066 1057 1048 1041 1033 1024 1018 1012 1009 1003 994 978 965 948 934 940 953 967 982 997 1012 1027 1042 1059 1075 1094 1107 1110 1102 1096 1094 1092 1092 1094 1093 1087 1074 1062 1050 1038 1025 1012 993 972 953 934 945 960 963 960 953 945 937 931 933 942 955 965 975 989 1004 1018 1033 1053 1074 1097 1122 1145 1167 1182 1196 1213 1233 1251 1267 1250 1231 1217 1205 1201 1201 1202 1211 1248 1235 1204 1178 1155 1132 1108 1086 1064 1043 1025 1008 992 984 973 971 967 958 945 929 927 942 958 974 991 1006 1019 1035 1053 1071 1089 1107 1109 1089 1071 1057 1044 1033 1023 1008 992 976 959 944 929 915 917 928 943 957 976 982 970 957 945 949 980 1014 1048
921 903 888 871 884 909 926 944 960 970 978 981 984 984 989 999 1010 1023 1038 1053 1065 1075 1085 1088 1089 1090 1084 1074 1066 1060 1063 1069 1075 1080 1084 1076 1063 1050 1038 1034 1031 1026 1021 1015 1006 1003 1011 1024 1037 1051 1066 1078 1090 1103 1113 1124 1136 1148 1151 -9999 -9999 -9999 -9999 -9999 -9999 -9999 -9999 -9999 -9999 -9999 -9999 -9999 -9999 -9999 -9999 1051 1053 1053 1051 1042 1034 1029 1019 1008 1000 994 987 985 981 972 959 947 932 932 943 955 970 987 1004 1021 1036 1054 1073 1090 1101 1101 1093 1084 1080 1078 1077 1078 1084 1088 1079 1063 1051 1041 1031 1019 1000 979 958 939 937 950 954 952 947 939 933 931 938 947 959 967 976 990 1006 1022 1040 1060 1078 1098 1121 1145 1168 1188 1202 1213 1227 1241 1252 1235 1216 1203 1191 1181 1180 1180 1190 1217 1268 1221 1191 1167 1144 1121 1097 1074 1053 1034 1016 1000 993 983 981 975 962 947 929 922 938 954 968 982 995 1010 1027 1044 1061 1079 1097 1103 1100 1085 1071 1055 1045 1028 1012 996 979 961 944 930 913 902 914 927 945 967 968 954 940 932 951 982 1014 1042
928 911 894 873 882 907 926 944 955 958 960 962 964 967 975 987 999 1014 1030 1045 1060 1073 1081 1082 1087 1092 1094 1091 1084 1080 1078 1081 1077 1072 1061 1049 1035 1021 1010 1006 1003 999 993 987 982 989 1003 1014 1024 1037 1052 1063 1073 1085 1098 1111 1125 1136 1134 1123 -9999 -9999 -9999 -9999 -9999 -9999 -9999 -9999 -9999 -9999 -9999 -9999 -9999 -9999 1030 1035 1039 1043 1038 1029 1021 1014 1005 994 984 977 969 968 964 954 942 933 923 924 938 954 973 991 1008 1024 1039 1055 1073 1087 1093 1089 1082 1072 1068 1067 1068 1069 1079 1089 1080 1067 1054 1043 1034 1023 1007 986 965 943 927 938 945 943 939 934 927 935 940 949 961 969 979 995 1011 1027 1046 1066 1082 1100 1121 1144 1166 1187 1202 1219 1230 1233 1239 1223 1203 1186 1175 1162 1158 1157 1172 1196 1238 1255 1207 1180 1155 1131 1107 1085 1066 1045 1027 1011 1004 996 994 982 965 947 927 916 928 941 954 968 982 999 1017 1034 1049 1067 1083 1087 1086 1086 1084 1067 1050 1034 1019 1004 988 970 954 938 921 905 900 917 937 953 948 935 924 930 957 985 1012 1033
930 917 897 871 874 900 923 940 942 940 941 942 943 952 964 977 991 1006 1026 1044 1056 1066 1067 1070 1075 1081 1084 1082 1078 1073 1069 1062 1055 1046 1033 1020 1005 992 983 979 977 974 969 963 970 983 994 1004 1015 1028 1040 1050 1060 1074 1092 1111 1126 1124 1115 1105 1095 -9999 -9999 -9999 -9999 -9999 -9999 -9999 -9999 -9999 -9999 -9999 -9999 1007 1012 1019 1026 1029 1026 1019 1009 998 989 980 970 962 955 954 949 938 924 913 911 926 944 961 980 997 1013 1027 1043 1058 1073 1081 1078 1074 1067 1056 1051 1052 1059 1063 1074 1084 1077 1067 1056 1044 1036 1027 1012 995 973 948 925 927 936 933 928 924 929 936 943 952 965 977 988 1002 1016 1031 1050 1069 1088 1102 1119 1140 1158 1173 1192 1209 1226 1230 1225 1211 1190 1169 1154 1140 1133 1137 1156 1181 1210 1273 1234 1193 1166 1141 1117 1097 1079 1059 1040 1025 1017 1011 1006 987 967 947 926 908 916 924 939 955 970 987 1005 1023 1038 1055 1066 1067 1066 1075 1086 1075 1057 1037 1018 999 982 967 952 936 920 906 900 911 925 936 928 916 910 937 963 983 1000 1024
923 915 891 870 868 894 916 925 924 921 923 924 930 942 958 973 990 1008 1027 1044 1048 1050 1052 1055 1061 1067 1069 1066 1060 1053 1046 1036 1026 1017 1005 991 976 963 957 953 952 951 947 955 966 976 985 997 1008 1018 1031 1046 1062 1081 1100 1116 1119 1108 1098 1088 1078 1076 -9999 -9999 -9999 -9999 -9999 -9999 -9999 -9999 -9999 -9999 985 987 995 1003 1011 1018 1020 1015 1005 992 980 967 954 948 942 938 934 924 910 900 915 933 951 969 986 1001 1016 1031 1046 1062 1071 1070 1064 1058 1052 1043 1035 1037 1046 1055 1067 1077 1074 1064 1056 1049 1040 1033 1020 1004 980 954 928 917 927 924 918 921 930 939 948 958 973 986 997 1009 1023 1038 1055 1074 1090 1101 1113 1130 1147 1160 1176 1192 1210 1216 1212 1198 1177 1152 1132 1121 1110 1121 1145 1173 1198 1245 1271 1208 1178 1152 1126 1105 1088 1072 1053 1040 1031 1027 1019 995 972 950 928 910 904 909 925 942 960 977 995 1015 1031 1042 1046 1046 1046 1060 1076 1077 1056 1034 1010 990 972 955 943 928 914 901 892 900 912 919 908 899 917 943 960 971 988 1013
910 908 887 859 865 891 901 905 905 906 911 917 930 945 961 977 994 1012 1030 1038 1038 1034 1036 1040 1045 1051 1057 1053 1042 1033 1022 1010 1000 990 978 963 949 938 934 932 931 935 943 950 959 969 979 990 1007 1022 1038 1054 1071 1090 1107 1111 1102 1093 1084 1073 1062 1058 1062 1063 1064 1057 -9999 -9999 -9999 -9999 -9999 990 980 975 981 989 997 1006 1013 1009 1000 988 975 962 949 939 929 923 919 912 898 908 920 936 956 974 991 1006 1020 1032 1044 1058 1062 1056 1050 1044 1038 1031 1022 1023 1034 1046 1058 1067 1072 1064 1056 1052 1047 1038 1025 1007 987 963 938 916 919 917 913 923 933 943 952 964 978 991 1003 1016 1030 1044 1061 1075 1085 1092 1104 1120 1136 1149 1162 1177 1195 1205 1203 1187 1165 1137 1113 1099 1091 1109 1135 1164 1187 1221 1248 1217 1189 1164 1138 1116 1098 1082 1064 1054 1042 1041 1028 1003 977 953 933 914 900 899 914 932 951 970 989 1006 1020 1028 1028 1029 1032 1049 1068 1075 1053 1029 1004 983 964 947 932 922 909 906 900 888 899 900 890 895 921 942 947 956 979 1003
892 895 885 856 866 883 885 887 891 901 913 926 938 951 967 983 1000 1018 1031 1032 1024 1019 1019 1023 1028 1034 1040 1044 1033 1015 1001 989 978 966 953 937 926 918 921 927 934 939 943 948 957 967 982 999 1015 1031 1048 1064 1081 1097 1107 1099 1089 1081 1071 1058 1048 1044 1048 1048 1050 1047 1038 1026 1018 1009 997 986 976 967 968 977 985 994 1003 1003 995 984 975 963 950 937 928 917 906 896 901 912 923 939 956 976 988 1001 1012 1021 1034 1050 1051 1043 1035 1028 1023 1017 1009 1013 1024 1037 1048 1058 1066 1068 1058 1053 1050 1041 1025 1010 992 971 950 927 912 911 918 931 941 949 958 970 983 995 1010 1024 1038 1053 1062 1067 1071 1081 1095 1111 1124 1137 1151 1167 1184 1197 1195 1176 1151 1123 1099 1083 1080 1103 1128 1155 1178 1201 1220 1208 1195 1176 1154 1132 1112 1093 1075 1069 1056 1047 1028 1003 980 960 942 925 908 898 907 925 943 963 984 1001 1009 1011 1010 1012 1022 1041 1060 1070 1050 1026 1003 985 967 948 935 923 921 922 908 892 885 883 877 898 921 925 929 946 969 994
874 878 878 853 854 865 870 878 890 908 923 937 951 963 975 990 1005 1021 1024 1019 1010 1002 1002 1004 1009 1016 1023 1029 1024 1005 985 972 960 947 930 915 910 923 935 943 949 954 958 963 968 978 990 1006 1022 1039 1055 1073 1092 1105 1107 1095 1080 1069 1058 1046 1037 1033 1034 1033 1033 1034 1033 1023 1011 1002 993 984 974 961 957 965 972 982 990 993 988 981 972 958 944 933 921 914 904 892 897 907 917 933 951 967 977 988 1000 1009 1027 1043 1047 1032 1019 1013 1007 1003 997 1002 1014 1028 1041 1051 1060 1066 1064 1057 1051 1044 1030 1012 995 975 957 939 915 910 923 937 950 958 966 978 990 1002 1016 1031 1047 1056 1054 1054 1057 1070 1086 1101 1113 1128 1144 1162 1176 1189 1183 1163 1137 1111 1089 1071 1075 1099 1125 1152 1176 1196 1201 1193 1186 1180 1167 1149 1128 1106 1091 1079 1065 1048 1026 1007 988 972 955 936 915 896 897 917 936 959 980 998 1000 995 992 995 1012 1033 1052 1065 1050 1029 1009 991 973 958 947 937 936 932 918 899 886 879 871 890 905 907 917 939 961 987
878 859 862 848 840 853 868 886 901 917 935 950 964 976 988 999 1006 1012 1012 1004 996 989 985 985 989 998 1006 1012 1015 997 975 956 943 929 912 903 919 933 944 954 963 970 973 977 984 994 1006 1016 1028 1043 1059 1076 1094 1109 1106 1093 1079 1063 1048 1036 1028 1023 1018 1018 1016 1017 1020 1019 1012 999 984 973 964 954 946 951 961 973 981 986 977 966 958 947 935 924 915 905 892 886 896 907 916 929 944 957 969 983 998 1010 1025 1040 1043 1026 1009 997 991 989 989 992 1004 1016 1030 1042 1053 1062 1064 1060 1051 1042 1029 1013 995 977 959 942 920 913 928 944 957 970 980 990 1001 1012 1025 1038 1052 1047 1043 1043 1049 1065 1080 1094 1107 1124 1142 1158 1170 1179 1170 1147 1123 1100 1078 1060 1072 1097 1123 1151 1178 1197 1190 1180 1173 1167 1165 1159 1142 1121 1111 1092 1070 1052 1034 1017 1001 984 965 944 921 899 889 909 929 951 971 986 987 978 976 984 1004 1027 1047 1063 1053 1033 1014 996 978 970 961 951 949 945 927 910 899 880 869 879 886 889 913 935 957 982
888 867 843 836 838 860 880 900 915 928 946 964 979 990 998 999 997 997 996 988 980 972 967 968 974 985 992 995 998 987 966 944 926 914 896 910 927 941 950 962 974 982 987 992 1001 1011 1020 1029 1039 1053 1068 1080 1096 1108 1107 1093 1078 1064 1048 1033 1019 1011 1004 1003 1000 1000 1004 1007 1009 998 982 967 952 939 935 946 957 968 976 976 969 959 946 933 924 916 907 902 889 888 896 905 914 928 944 959 972 988 1002 1015 1028 1037 1033 1022 1005 988 979 978 978 984 997 1010 1023 1035 1045 1054 1061 1059 1050 1040 1026 1012 998 981 965 947 926 910 927 945 960 974 987 998 1011 1022 1033 1043 1042 1035 1031 1033 1046 1062 1077 1092 1106 1123 1140 1154 1167 1165 1152 1131 1109 1087 1064 1050 1074 1100 1125 1150 1176 1188 1177 1166 1158 1151 1145 1149 1141 1138 1121 1101 1081 1063 1045 1028 1011 992 970 948 927 903 885 899 922 943 960 974 970 962 962 978 999 1024 1045 1064 1057 1038 1020 1001 985 979 973 966 964 953 937 922 902 879 858 867 869 890 913 933 955 980
902 879 853 827 842 868 893 913 929 942 959 976 987 995 996 989 982 980 977 970 963 955 949 953 964 976 974 975 979 971 953 933 913 896 903 919 935 949 959 971 981 990 996 1007 1018 1027 1035 1045 1054 1067 1080 1092 1104 1114 1109 1095 1081 1066 1051 1035 1018 1003 991 987 985 984 986 990 993 987 977 964 949 937 933 939 949 959 968 968 961 950 939 929 917 906 898 891 883 889 901 910 919 933 949 962 975 987 999 1012 1025 1026 1020 1012 1001 984 971 967 966 973 990 1002 1014 1026 1038 1048 1056 1056 1050 1041 1028 1014 1000 980 964 949 927 909 919 939 957 974 989 1002 1017 1029 1031 1031 1027 1020 1019 1032 1045 1059 1074 1090 1105 1119 1136 1151 1158 1152 1135 1117 1097 1073 1051 1053 1078 1105 1131 1155 1178 1184 1166 1154 1144 1135 1128 1126 1124 1122 1116 1098 1085 1069 1054 1035 1016 997 975 953 932 907 884 894 913 934 950 958 952 946 956 976 998 1022 1047 1069 1063 1047 1029 1009 996 990 985 979 974 960 947 931 910 887 869 855 871 895 916 938 961 985
908 884 861 832 841 870 896 921 937 955 971 986 983 982 982 973 964 959 954 951 945 938 935 943 957 957 953 952 957 953 940 917 898 890 910 927 942 957 968 977 986 995 1006 1018 1030 1038 1047 1057 1066 1077 1090 1103 1114 1123 1112 1101 1086 1070 1056 1040 1022 1006 988 973 970 969 969 972 975 973 965 956 946 937 930 934 945 955 965 967 957 945 933 923 913 902 891 883 883 896 909 918 926 939 953 965 978 990 998 1010 1020 1010 1004 998 989 982 968 955 953 961 977 991 1002 1013 1026 1040 1050 1052 1048 1039 1027 1015 997 980 961 942 925 907 906 929 953 974 990 1004 1016 1021 1019 1015 1009 1006 1016 1032 1047 1058 1073 1089 1104 1118 1129 1142 1143 1133 1119 1102 1082 1057 1036 1058 1085 1112 1138 1161 1182 1186 1163 1143 1132 1120 1112 1109 1102 1099 1096 1084 1071 1064 1057 1037 1017 997 976 953 931 909 888 890 904 924 943 948 935 934 956 980 1002 1025 1050 1072 1071 1057 1038 1019 1011 1006 998 989 978 966 953 936 917 895 874 859 874 896 920 944 968 985
906 881 854 835 838 868 897 920 932 952 972 976 965 960 961 953 944 937 934 930 924 921 926 938 940 938 931 929 932 930 920 900 883 894 916 932 949 963 975 984 992 1001 1010 1021 1033 1043 1053 1065 1072 1082 1099 1111 1119 1123 1115 1105 1091 1076 1063 1048 1032 1014 994 977 960 955 955 957 959 962 962 950 937 928 921 933 943 953 963 964 953 940 929 919 907 898 889 879 886 898 909 920 929 942 956 967 977 986 995 1003 1004 998 992 987 980 973 966 950 940 953 965 978 989 1000 1015 1031 1044 1048 1045 1035 1023 1012 997 977 959 938 920 903 896 917 944 968 987 1002 1011 1008 1003 998 994 999 1014 1031 1051 1065 1080 1095 1112 1120 1128 1123 1119 1112 1102 1085 1063 1039 1038 1065 1093 1120 1146 1169 1190 1183 1160 1138 1120 1107 1097 1090 1082 1077 1074 1066 1058 1052 1054 1041 1019 998 977 955 934 914 893 883 898 919 938 934 922 937 961 987 1008 1031 1048 1069 1079 1066 1048 1034 1026 1020 1005 991 979 965 950 935 916 896 874 854 869 891 914 940 961 971
903 875 847 822 840 870 896 912 926 946 965 961 945 939 940 933 924 915 912 908 903 911 925 927 922 913 906 903 906 905 899 884 874 897 918 936 951 965 978 988 997 1006 1013 1021 1029 1038 1047 1058 1070 1081 1098 1112 1117 1116 1113 1107 1097 1085 1070 1055 1039 1022 1001 984 965 950 942 944 945 947 949 944 935 922 919 927 937 946 955 958 951 938 925 914 903 892 884 878 887 899 911 924 935 943 956 966 976 982 989 994 993 987 981 976 970 963 955 947 935 940 955 969 979 990 1005 1021 1034 1044 1040 1029 1016 1006 995 978 957 937 920 903 888 910 937 963 983 999 1002 992 985 981 986 999 1014 1034 1053 1068 1083 1098 1113 1115 1108 1102 1096 1091 1082 1065 1042 1026 1047 1073 1102 1129 1153 1177 1194 1179 1156 1134 1112 1092 1080 1071 1061 1058 1057 1047 1043 1039 1040 1036 1020 1000 980 959 938 919 901 887 894 913 924 916 922 943 968 994 1014 1030 1043 1064 1078 1074 1058 1050 1037 1024 1005 985 966 949 935 921 909 892 872 848 867 886 910 932 949 953
899 874 847 823 841 867 884 893 917 941 956 941 926 920 921 914 905 896 892 890 900 912 915 912 899 888 881 876 880 882 879 870 878 899 922 939 954 965 977 986 995 1002 1008 1015 1022 1030 1041 1053 1065 1079 1094 1107 1108 1107 1108 1107 1102 1089 1072 1055 1041 1023 1005 988 972 957 943 932 931 932 935 936 930 917 912 919 929 940 951 955 947 933 920 908 897 885 873 875 889 902 916 926 937 946 958 965 971 977 984 990 985 976 969 963 959 953 945 939 932 927 941 957 971 982 996 1010 1023 1035 1043 1030 1015 1002 989 975 956 939 924 904 888 904 930 957 975 987 985 974 966 969 987 1006 1021 1038 1055 1071 1088 1102 1103 1099 1092 1085 1077 1069 1058 1042 1024 1037 1058 1082 1109 1134 1158 1181 1191 1172 1149 1127 1105 1085 1063 1055 1045 1043 1045 1035 1031 1025 1025 1030 1019 1002 982 963 946 928 909 887 886 907 906 899 924 948 974 1000 1012 1016 1036 1057 1076 1081 1071 1057 1039 1019 998 975 953 933 918 906 891 883 863 847 860 880 902 920 939 934
886 868 844 821 839 858 867 884 912 938 936 918 905 901 902 896 887 879 874 889 898 900 897 891 879 866 857 853 856 859 861 860 881 896 917 936 949 961 970 978 987 994 1001 1010 1017 1027 1041 1052 1064 1078 1089 1095 1095 1094 1096 1105 1103 1089 1072 1057 1043 1028 1010 993 979 965 950 937 925 917 920 922 915 905 904 917 929 941 950 952 945 931 916 902 890 878 868 873 888 901 913 925 938 949 953 958 965 972 981 984 977 966 959 952 947 941 935 929 924 922 925 941 955 967 982 998 1012 1025 1037 1040 1025 1007 990 975 957 941 924 907 889 896 922 947 963 964 960 952 949 968 990 1012 1029 1046 1063 1078 1093 1094 1093 1085 1077 1068 1058 1046 1032 1020 1031 1050 1071 1094 1117 1139 1158 1176 1181 1162 1141 1121 1101 1081 1060 1038 1031 1030 1033 1026 1020 1013 1012 1019 1022 1007 988 971 955 932 912 889 879 894 889 900 929 957 982 995 997 1010 1031 1051 1072 1084 1077 1057 1034 1012 990 968 946 924 907 891 880 866 854 837 849 871 891 914 924 917
862 855 837 818 830 842 859 886 916 931 916 897 881 883 883 874 867 862 878 885 885 878 873 869 857 845 837 845 847 854 862 866 874 890 909 928 942 952 960 969 978 988 996 1006 1016 1026 1039 1052 1065 1078 1084 1084 1081 1081 1086 1096 1094 1085 1074 1061 1049 1033 1017 1002 989 975 959 944 932 923 916 909 906 900 901 911 922 933 941 945 941 929 915 898 885 872 862 871 884 898 912 927 939 945 945 950 959 968 976 978 968 958 948 940 934 929 924 919 916 914 918 929 943 954 967 982 999 1014 1028 1038 1037 1019 999 981 961 943 926 910 888 889 911 933 940 939 936 933 950 969 992 1016 1037 1054 1070 1084 1083 1080 1076 1069 1060 1049 1036 1020 1006 1020 1042 1064 1085 1106 1125 1142 1153 1168 1179 1158 1136 1117 1096 1075 1055 1035 1017 1016 1020 1014 1011 1003 1003 1010 1014 1012 993 977 959 937 916 890 875 882 878 905 935 965 981 979 986 1004 1024 1046 1066 1083 1076 1056 1032 1007 984 963 942 923 909 897 883 862 850 839 842 860 882 906 912 901
842 834 821 812 833 851 870 896 921 916 897 877 860 861 862 855 849 865 874 868 860 852 849 845 835 838 849 860 868 872 880 884 883 885 902 919 933 942 953 962 975 986 994 1006 1015 1026 1040 1054 1066 1072 1072 1069 1069 1068 1078 1086 1084 1079 1070 1064 1052 1038 1025 1011 999 984 968 953 942 931 924 918 910 897 896 904 913 921 927 934 937 926 912 895 880 870 860 871 885 898 912 927 937 936 939 946 956 965 972 967 958 948 937 929 922 918 914 910 908 913 919 927 940 949 957 970 988 1004 1022 1031 1033 1025 1009 991 973 954 935 915 895 878 893 913 919 915 913 934 952 972 996 1021 1041 1057 1073 1074 1070 1064 1059 1052 1041 1028 1013 997 1006 1026 1051 1076 1095 1112 1124 1136 1150 1167 1172 1155 1133 1113 1094 1076 1056 1036 1018 1003 1004 998 996 991 991 997 1000 999 994 976 957 938 917 892 864 866 878 907 937 962 963 959 975 997 1019 1045 1066 1082 1079 1059 1035 1010 985 963 944 929 921 912 890 876 855 836 834 851 874 896 896 883
843 817 800 822 846 866 885 907 919 902 877 858 843 841 842 843 845 860 857 845 835 831 830 827 840 853 863 875 886 896 902 904 900 897 899 912 927 941 953 964 977 990 999 1008 1019 1030 1043 1055 1067 1062 1057 1054 1055 1059 1069 1075 1070 1065 1063 1061 1052 1044 1033 1021 1007 992 978 966 955 941 933 922 908 895 893 898 903 910 917 928 932 922 907 889 874 864 859 870 885 897 910 921 926 928 934 942 953 963 964 957 946 934 926 918 910 905 903 900 903 913 920 928 938 949 959 969 982 999 1015 1023 1019 1017 1013 1002 986 968 950 929 906 891 875 889 897 892 911 933 955 974 995 1020 1041 1058 1068 1062 1054 1049 1042 1032 1019 1007 993 1004 1018 1036 1058 1080 1094 1105 1117 1134 1156 1173 1173 1152 1133 1116 1099 1081 1061 1040 1020 1001 990 982 980 974 977 981 985 985 982 974 959 941 923 899 876 858 874 903 930 951 946 946 969 992 1018 1043 1064 1084 1087 1067 1043 1017 993 970 952 946 939 922 906 891 865 838 822 844 866 882 880 868
845 817 806 829 853 876 897 911 909 893 866 840 825 822 826 835 850 849 835 823 828 840 845 843 846 859 871 883 897 909 923 923 921 917 916 920 926 941 955 968 981 994 1005 1014 1024 1035 1046 1055 1057 1051 1044 1041 1045 1055 1064 1061 1055 1052 1052 1052 1050 1045 1039 1029 1016 1001 989 978 961 946 933 920 905 892 888 889 894 899 913 920 921 918 903 887 871 858 856 870 885 898 909 915 915 920 929 938 949 962 959 947 934 923 916 908 900 894 892 896 904 913 922 931 940 951 962 972 983 996 1010 1015 1007 1002 1001 999 994 979 962 944 923 903 885 870 875 893 910 930 950 969 988 1012 1034 1049 1055 1047 1039 1034 1023 1009 996 985 1001 1015 1030 1044 1060 1078 1089 1099 1117 1138 1162 1181 1175 1156 1139 1123 1107 1088 1068 1047 1026 1004 982 973 964 957 960 965 969 969 969 969 959 946 931 911 891 864 868 895 923 936 928 939 963 987 1015 1039 1061 1080 1086 1078 1053 1029 1006 984 967 961 953 932 921 902 875 848 828 841 861 875 867 855
839 813 800 826 852 878 898 900 894 880 855 829 808 811 830 840 840 825 817 834 852 865 869 868 864 862 874 886 899 916 931 940 942 939 936 937 943 952 960 974 988 999 1010 1021 1031 1041 1046 1046 1041 1035 1031 1030 1042 1053 1056 1049 1040 1037 1040 1042 1042 1041 1039 1032 1023 1009 997 981 961 942 928 915 900 891 881 880 884 893 906 910 909 907 902 888 872 858 859 873 886 899 906 907 904 913 924 936 948 959 956 940 925 914 906 899 890 885 890 899 907 916 926 937 946 957 969 978 988 998 1009 1011 1001 989 986 987 987 985 973 956 938 915 898 878 873 891 908 927 949 971 989 1009 1028 1037 1037 1030 1022 1015 1002 989 977 992 1006 1021 1032 1042 1056 1070 1088 1105 1124 1145 1165 1180 1174 1160 1141 1130 1114 1096 1077 1057 1034 1008 987 976 963 955 943 946 949 949 949 952 952 951 936 919 896 869 863 888 916 920 910 931 959 985 1012 1039 1061 1072 1076 1075 1064 1043 1021 999 984 970 953 933 918 900 878 853 828 837 856 861 853 842
829 807 792 818 847 873 887 881 875 863 839 813 797 816 822 824 817 819 837 857 874 885 893 890 886 884 883 889 902 916 931 945 954 959 957 958 963 970 975 984 994 1003 1014 1025 1036 1041 1039 1031 1022 1018 1016 1025 1040 1050 1049 1038 1027 1025 1028 1031 1032 1031 1030 1032 1028 1014 998 980 959 941 928 918 909 897 887 878 878 888 899 905 902 900 898 889 875 860 860 873 885 896 899 897 897 908 922 934 946 954 950 936 918 903 894 886 880 884 895 904 912 921 932 942 953 963 975 984 993 1003 1011 1008 997 985 974 975 976 973 972 957 937 921 900 878 866 883 900 922 945 967 986 1002 1010 1017 1015 1008 1005 998 982 969 981 994 1004 1013 1026 1040 1055 1075 1094 1112 1131 1151 1171 1182 1165 1148 1135 1125 1121 1105 1089 1068 1043 1016 1001 985 980 963 945 928 931 930 928 930 931 932 929 920 898 873 859 881 906 906 905 930 957 983 1011 1039 1061 1069 1063 1069 1068 1057 1037 1013 996 973 946 923 906 888 870 850 829 831 846 849 839 831
819 798 786 813 841 864 870 857 854 846 823 798 805 807 806 811 813 830 850 870 887 905 911 913 912 910 908 905 903 915 930 945 963 975 979 980 982 987 992 999 1009 1014 1021 1032 1037 1037 1026 1016 1006 1002 1011 1025 1038 1043 1035 1023 1015 1014 1017 1019 1020 1019 1019 1026 1028 1014 995 978 960 945 933 925 916 904 893 882 877 885 894 899 895 893 893 889 876 861 856 868 878 887 891 887 893 905 917 928 941 945 944 934 915 897 883 875 878 890 900 908 917 927 937 947 955 966 977 988 998 1008 1018 1010 994 982 972 964 962 959 958 950 930 912 894 876 861 876 894 914 935 955 974 984 988 997 993 986 983 982 970 965 976 989 1002 1015 1032 1049 1066 1084 1102 1120 1135 1156 1176 1169 1151 1134 1121 1114 1115 1115 1101 1079 1053 1030 1016 1002 993 975 956 940 928 914 909 910 911 914 914 902 892 872 851 874 889 890 904 930 955 979 1006 1035 1056 1061 1050 1052 1063 1062 1047 1022 997 969 942 917 896 878 860 842 827 821 828 832 823 833
