three_rates out_by_day no_panels unpaid supply 1835 1835
three_rates out_by_day no_panels low_export supply 1835 1835
three_rates out_by_day no_panels high_export supply 1835 1835
three_rates out_by_day winter unpaid supply 1467 1467
three_rates out_by_day winter low_export supply 1466 1466
three_rates out_by_day winter high_export supply 1465 1465
three_rates out_by_day autumn unpaid supply 1062 1062
three_rates out_by_day autumn low_export supply 1053 1053
three_rates out_by_day autumn high_export supply 1035 1035
three_rates out_by_day summer unpaid supply 336 336
three_rates out_by_day summer low_export supply 141 141
three_rates out_by_day summer high_export supply -480 -480
three_rates home_by_day no_panels unpaid supply 2105 2105
three_rates home_by_day no_panels low_export supply 2105 2105
three_rates home_by_day no_panels high_export supply 2105 2105
three_rates home_by_day winter unpaid supply 1729 1729
three_rates home_by_day winter low_export supply 1729 1729
three_rates home_by_day winter high_export supply 1729 1729
three_rates home_by_day autumn unpaid supply 1282 1282
three_rates home_by_day autumn low_export supply 1277 1277
three_rates home_by_day autumn high_export supply 1263 1263
three_rates home_by_day summer unpaid supply 465 465
three_rates home_by_day summer low_export supply 246 246
three_rates home_by_day summer high_export supply -313 -313
three_rates heat_pump no_panels unpaid supply 5583 5583
three_rates heat_pump no_panels low_export supply 5583 5583
three_rates heat_pump no_panels high_export supply 5583 5583
three_rates heat_pump winter unpaid supply 5207 5207
three_rates heat_pump winter low_export supply 5207 5207
three_rates heat_pump winter high_export supply 5207 5207
three_rates heat_pump autumn unpaid supply 4713 4713
three_rates heat_pump autumn low_export supply 4713 4713
three_rates heat_pump autumn high_export supply 4711 4711
three_rates heat_pump summer unpaid supply 2871 2871
three_rates heat_pump summer low_export supply 2789 2789
three_rates heat_pump summer high_export supply 2627 2627
cheap_night out_by_day no_panels unpaid supply 1929 1929
cheap_night out_by_day no_panels low_export supply 1929 1929
cheap_night out_by_day no_panels high_export supply 1929 1929
cheap_night out_by_day winter unpaid supply 1498 1498
cheap_night out_by_day winter low_export supply 1498 1498
cheap_night out_by_day winter high_export supply 1498 1498
cheap_night out_by_day autumn unpaid supply 1004 1004
cheap_night out_by_day autumn low_export supply 995 995
cheap_night out_by_day autumn high_export supply 977 977
cheap_night out_by_day summer unpaid supply 315 315
cheap_night out_by_day summer low_export supply 82 82
cheap_night out_by_day summer high_export supply -569 -569
cheap_night home_by_day no_panels unpaid supply 2240 2240
cheap_night home_by_day no_panels low_export supply 2240 2240
cheap_night home_by_day no_panels high_export supply 2240 2240
cheap_night home_by_day winter unpaid supply 1803 1803
cheap_night home_by_day winter low_export supply 1803 1803
cheap_night home_by_day winter high_export supply 1803 1803
cheap_night home_by_day autumn unpaid supply 1260 1260
cheap_night home_by_day autumn low_export supply 1258 1258
cheap_night home_by_day autumn high_export supply 1254 1254
cheap_night home_by_day summer unpaid supply 423 423
cheap_night home_by_day summer low_export supply 170 170
cheap_night home_by_day summer high_export supply -398 -398
cheap_night heat_pump no_panels unpaid supply 5633 5633
cheap_night heat_pump no_panels low_export supply 5633 5633
cheap_night heat_pump no_panels high_export supply 5633 5633
cheap_night heat_pump winter unpaid supply 5197 5197
cheap_night heat_pump winter low_export supply 5197 5197
cheap_night heat_pump winter high_export supply 5197 5197
cheap_night heat_pump autumn unpaid supply 4631 4631
cheap_night heat_pump autumn low_export supply 4631 4631
cheap_night heat_pump autumn high_export supply 4631 4631
cheap_night heat_pump summer unpaid supply 2647 2647
cheap_night heat_pump summer low_export supply 2567 2567
cheap_night heat_pump summer high_export supply 2405 2405
half_hourly out_by_day no_panels unpaid supply 1344 1344
half_hourly out_by_day no_panels low_export supply 1344 1344
half_hourly out_by_day no_panels high_export supply 1344 1344
half_hourly out_by_day winter unpaid supply 1152 1152
half_hourly out_by_day winter low_export supply 1152 1152
half_hourly out_by_day winter high_export supply 1151 1151
half_hourly out_by_day autumn unpaid supply 918 918
half_hourly out_by_day autumn low_export supply 907 907
half_hourly out_by_day autumn high_export supply 884 884
half_hourly out_by_day summer unpaid supply 330 330
half_hourly out_by_day summer low_export supply 141 141
half_hourly out_by_day summer high_export supply -417 -417
half_hourly home_by_day no_panels unpaid supply 1523 1523
half_hourly home_by_day no_panels low_export supply 1523 1523
half_hourly home_by_day no_panels high_export supply 1523 1523
half_hourly home_by_day winter unpaid supply 1327 1327
half_hourly home_by_day winter low_export supply 1327 1327
half_hourly home_by_day winter high_export supply 1327 1327
half_hourly home_by_day autumn unpaid supply 1075 1075
half_hourly home_by_day autumn low_export supply 1071 1071
half_hourly home_by_day autumn high_export supply 1059 1059
half_hourly home_by_day summer unpaid supply 402 402
half_hourly home_by_day summer low_export supply 256 256
half_hourly home_by_day summer high_export supply -261 -261
half_hourly heat_pump no_panels unpaid supply 4021 4021
half_hourly heat_pump no_panels low_export supply 4021 4021
half_hourly heat_pump no_panels high_export supply 4021 4021
half_hourly heat_pump winter unpaid supply 3818 3818
half_hourly heat_pump winter low_export supply 3818 3818
half_hourly heat_pump winter high_export supply 3818 3818
half_hourly heat_pump autumn unpaid supply 3513 3513
half_hourly heat_pump autumn low_export supply 3513 3513
half_hourly heat_pump autumn high_export supply 3513 3513
half_hourly heat_pump summer unpaid supply 2322 2322
half_hourly heat_pump summer low_export supply 2246 2246
half_hourly heat_pump summer high_export supply 2074 2074
flat_price out_by_day no_panels unpaid supply 2681 2681
flat_price out_by_day no_panels low_export supply 2681 2681
flat_price out_by_day no_panels high_export supply 2681 2681
flat_price out_by_day winter unpaid supply 2294 2294
flat_price out_by_day winter low_export supply 2294 2294
flat_price out_by_day winter high_export supply 2294 2294
flat_price out_by_day autumn unpaid supply 1810 1810
flat_price out_by_day autumn low_export supply 1810 1810
flat_price out_by_day autumn high_export supply 1810 1810
flat_price out_by_day summer unpaid supply 466 466
flat_price out_by_day summer low_export supply 308 308
flat_price out_by_day summer high_export supply -8 -8
flat_price home_by_day no_panels unpaid supply 2959 2959
flat_price home_by_day no_panels low_export supply 2959 2959
flat_price home_by_day no_panels high_export supply 2959 2959
flat_price home_by_day winter unpaid supply 2568 2568
flat_price home_by_day winter low_export supply 2568 2568
flat_price home_by_day winter high_export supply 2568 2568
flat_price home_by_day autumn unpaid supply 2072 2072
flat_price home_by_day autumn low_export supply 2072 2072
flat_price home_by_day autumn high_export supply 2072 2072
flat_price home_by_day summer unpaid supply 571 571
flat_price home_by_day summer low_export supply 443 443
flat_price home_by_day summer high_export supply 186 186
flat_price heat_pump no_panels unpaid supply 6571 6571
flat_price heat_pump no_panels low_export supply 6571 6571
flat_price heat_pump no_panels high_export supply 6571 6571
flat_price heat_pump winter unpaid supply 6180 6180
flat_price heat_pump winter low_export supply 6180 6180
flat_price heat_pump winter high_export supply 6180 6180
flat_price heat_pump autumn unpaid supply 5673 5673
flat_price heat_pump autumn low_export supply 5673 5673
flat_price heat_pump autumn high_export supply 5673 5673
flat_price heat_pump summer unpaid supply 3663 3663
flat_price heat_pump summer low_export supply 3629 3629
flat_price heat_pump summer high_export supply 3561 3561
three_rates out_by_day no_panels unpaid hold 1835 1835
three_rates out_by_day no_panels low_export hold 1835 1835
three_rates out_by_day no_panels high_export hold 1835 1835
three_rates out_by_day winter unpaid hold 1505 1505
three_rates out_by_day winter low_export hold 1496 1496
three_rates out_by_day winter high_export hold 1477 1477
three_rates out_by_day autumn unpaid hold 1163 1163
three_rates out_by_day autumn low_export hold 1142 1142
three_rates out_by_day autumn high_export hold 1075 1075
three_rates out_by_day summer unpaid hold 360 372
three_rates out_by_day summer low_export hold 143 158
three_rates out_by_day summer high_export hold -480 -473
three_rates home_by_day no_panels unpaid hold 2105 2105
three_rates home_by_day no_panels low_export hold 2105 2105
three_rates home_by_day no_panels high_export hold 2105 2105
three_rates home_by_day winter unpaid hold 1731 1731
three_rates home_by_day winter low_export hold 1730 1730
three_rates home_by_day winter high_export hold 1730 1730
three_rates home_by_day autumn unpaid hold 1347 1347
three_rates home_by_day autumn low_export hold 1326 1326
three_rates home_by_day autumn high_export hold 1284 1284
three_rates home_by_day summer unpaid hold 474 488
three_rates home_by_day summer low_export hold 255 263
three_rates home_by_day summer high_export hold -313 -305
three_rates heat_pump no_panels unpaid hold 5583 5583
three_rates heat_pump no_panels low_export hold 5583 5583
three_rates heat_pump no_panels high_export hold 5583 5583
three_rates heat_pump winter unpaid hold 5207 5207
three_rates heat_pump winter low_export hold 5207 5207
three_rates heat_pump winter high_export hold 5207 5207
three_rates heat_pump autumn unpaid hold 4713 4713
three_rates heat_pump autumn low_export hold 4713 4713
three_rates heat_pump autumn high_export hold 4711 4711
three_rates heat_pump summer unpaid hold 3098 3098
three_rates heat_pump summer low_export hold 2956 2956
three_rates heat_pump summer high_export hold 2671 2671
cheap_night out_by_day no_panels unpaid hold 1929 1929
cheap_night out_by_day no_panels low_export hold 1929 1929
cheap_night out_by_day no_panels high_export hold 1929 1929
cheap_night out_by_day winter unpaid hold 1498 1498
cheap_night out_by_day winter low_export hold 1498 1498
cheap_night out_by_day winter high_export hold 1498 1498
cheap_night out_by_day autumn unpaid hold 1004 1004
cheap_night out_by_day autumn low_export hold 995 995
cheap_night out_by_day autumn high_export hold 977 977
cheap_night out_by_day summer unpaid hold 315 320
cheap_night out_by_day summer low_export hold 82 84
cheap_night out_by_day summer high_export hold -569 -569
cheap_night home_by_day no_panels unpaid hold 2240 2240
cheap_night home_by_day no_panels low_export hold 2240 2240
cheap_night home_by_day no_panels high_export hold 2240 2240
cheap_night home_by_day winter unpaid hold 1803 1803
cheap_night home_by_day winter low_export hold 1803 1803
cheap_night home_by_day winter high_export hold 1803 1803
cheap_night home_by_day autumn unpaid hold 1260 1260
cheap_night home_by_day autumn low_export hold 1258 1258
cheap_night home_by_day autumn high_export hold 1254 1254
cheap_night home_by_day summer unpaid hold 423 427
cheap_night home_by_day summer low_export hold 170 170
cheap_night home_by_day summer high_export hold -398 -398
cheap_night heat_pump no_panels unpaid hold 5633 5633
cheap_night heat_pump no_panels low_export hold 5633 5633
cheap_night heat_pump no_panels high_export hold 5633 5633
cheap_night heat_pump winter unpaid hold 5197 5197
cheap_night heat_pump winter low_export hold 5197 5197
cheap_night heat_pump winter high_export hold 5197 5197
cheap_night heat_pump autumn unpaid hold 4631 4631
cheap_night heat_pump autumn low_export hold 4631 4631
cheap_night heat_pump autumn high_export hold 4631 4631
cheap_night heat_pump summer unpaid hold 2647 2647
cheap_night heat_pump summer low_export hold 2567 2567
cheap_night heat_pump summer high_export hold 2405 2405
half_hourly out_by_day no_panels unpaid hold 1500 1500
half_hourly out_by_day no_panels low_export hold 1500 1500
half_hourly out_by_day no_panels high_export hold 1500 1500
half_hourly out_by_day winter unpaid hold 1320 1320
half_hourly out_by_day winter low_export hold 1311 1311
half_hourly out_by_day winter high_export hold 1293 1293
half_hourly out_by_day autumn unpaid hold 1017 1017
half_hourly out_by_day autumn low_export hold 1001 1001
half_hourly out_by_day autumn high_export hold 960 960
half_hourly out_by_day summer unpaid hold 342 345
half_hourly out_by_day summer low_export hold 153 157
half_hourly out_by_day summer high_export hold -417 -414
half_hourly home_by_day no_panels unpaid hold 1672 1672
half_hourly home_by_day no_panels low_export hold 1672 1672
half_hourly home_by_day no_panels high_export hold 1672 1672
half_hourly home_by_day winter unpaid hold 1468 1468
half_hourly home_by_day winter low_export hold 1468 1468
half_hourly home_by_day winter high_export hold 1468 1468
half_hourly home_by_day autumn unpaid hold 1220 1220
half_hourly home_by_day autumn low_export hold 1199 1199
half_hourly home_by_day autumn high_export hold 1157 1157
half_hourly home_by_day summer unpaid hold 403 413
half_hourly home_by_day summer low_export hold 267 271
half_hourly home_by_day summer high_export hold -256 -253
half_hourly heat_pump no_panels unpaid hold 4317 4317
half_hourly heat_pump no_panels low_export hold 4317 4317
half_hourly heat_pump no_panels high_export hold 4317 4317
half_hourly heat_pump winter unpaid hold 4113 4113
half_hourly heat_pump winter low_export hold 4113 4113
half_hourly heat_pump winter high_export hold 4113 4113
half_hourly heat_pump autumn unpaid hold 3799 3799
half_hourly heat_pump autumn low_export hold 3799 3799
half_hourly heat_pump autumn high_export hold 3798 3798
half_hourly heat_pump summer unpaid hold 2535 2535
half_hourly heat_pump summer low_export hold 2471 2471
half_hourly heat_pump summer high_export hold 2187 2187
flat_price out_by_day no_panels unpaid hold 2681 2681
flat_price out_by_day no_panels low_export hold 2681 2681
flat_price out_by_day no_panels high_export hold 2681 2681
flat_price out_by_day winter unpaid hold 2294 2294
flat_price out_by_day winter low_export hold 2294 2294
flat_price out_by_day winter high_export hold 2294 2294
flat_price out_by_day autumn unpaid hold 1810 1810
flat_price out_by_day autumn low_export hold 1810 1810
flat_price out_by_day autumn high_export hold 1810 1810
flat_price out_by_day summer unpaid hold 466 466
flat_price out_by_day summer low_export hold 308 308
flat_price out_by_day summer high_export hold -8 -8
flat_price home_by_day no_panels unpaid hold 2959 2959
flat_price home_by_day no_panels low_export hold 2959 2959
flat_price home_by_day no_panels high_export hold 2959 2959
flat_price home_by_day winter unpaid hold 2568 2568
flat_price home_by_day winter low_export hold 2568 2568
flat_price home_by_day winter high_export hold 2568 2568
flat_price home_by_day autumn unpaid hold 2072 2072
flat_price home_by_day autumn low_export hold 2072 2072
flat_price home_by_day autumn high_export hold 2072 2072
flat_price home_by_day summer unpaid hold 571 571
flat_price home_by_day summer low_export hold 443 443
flat_price home_by_day summer high_export hold 186 186
flat_price heat_pump no_panels unpaid hold 6571 6571
flat_price heat_pump no_panels low_export hold 6571 6571
flat_price heat_pump no_panels high_export hold 6571 6571
flat_price heat_pump winter unpaid hold 6180 6180
flat_price heat_pump winter low_export hold 6180 6180
flat_price heat_pump winter high_export hold 6180 6180
flat_price heat_pump autumn unpaid hold 5673 5673
flat_price heat_pump autumn low_export hold 5673 5673
flat_price heat_pump autumn high_export hold 5673 5673
flat_price heat_pump summer unpaid hold 3663 3663
flat_price heat_pump summer low_export hold 3629 3629
flat_price heat_pump summer high_export hold 3561 3561
