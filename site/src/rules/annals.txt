1000 3332321  in in in -- -- 14 34 34 46 56 35 -- 383
1001 123333   -- in in in in 13 24 14 23 36 25 36 30
1002 2301232  in in in -- -- 13 -- -- 67 45 25 67 10
1003 12122223 in in in -- in 14 -- -- 56 34 57 68 188
1004 233122   in in -- -- in 13 34 -- 55 -- 46 12 18
1005 12223332 in in in -- in 14 45 24 46 12 58 58 210
1006 21222011 -- -- in -- in 56 11 14 12 14 35 57 15
1007 23223123 in in in in in 13 13 13 45 47 55 57 24
1008 32223222 in in in in in 13 25 11 47 46 55 67 67
1009 122231   in -- in -- -- 13 22 -- 46 36 36 36 6
1010 32232212 in in -- in in 14 -- 78 47 -- 78 44 425
1011 23222131 in in -- in in 45 67 46 77 -- -- 88 6
1012 223022   in in in -- -- 12 13 13 -- -- 14 56 28
1013 221222   -- in in in in 12 46 11 46 13 -- 36 28
1014 322312   in in in in -- 11 12 14 45 -- 36 -- 500
1015 32032222 in -- in -- -- 22 14 47 67 -- 44 46 302
1016 2123332  in -- in in in 14 14 25 46 34 35 57 28
1017 23221222 in in in -- in 13 -- -- 47 -- 67 58 92
1018 2132333  in in in in in 14 35 24 67 23 77 -- 13
1019 22322222 in in in in in 34 36 14 58 22 58 -- 42
1020 21202111 in in -- in in 13 23 68 57 -- -- 58 181
1021 332233   in -- in in -- 13 13 14 46 25 -- 36 8
1022 13322302 in in in in -- 14 24 13 58 44 34 67 144
1023 3221232  in in in in -- 23 56 13 -- 23 -- 66 21
1024 332233   -- in in in in 13 45 14 14 24 24 35 15
1025 23222323 in in in -- -- 14 55 33 68 68 -- 78 12
1026 232223   in -- in in in -- 13 24 14 23 34 46 16
1027 32223322 in in in in in 13 36 13 56 14 67 77 14
1028 22323221 in in in in in 13 23 12 33 34 66 78 151
1029 2322122  in in in -- -- 13 35 14 -- -- 36 57 63
1030 222232   in -- in in -- 13 13 14 55 45 -- 36 2
1031 3333222  in in in -- in 13 13 13 35 45 57 57 108
1032 3323323  in in in in in 11 22 13 24 44 35 67 16
1033 3022322  in -- in in in 12 12 34 47 57 57 -- 386
1034 13330332 in in in in in 12 23 13 33 46 36 78 30
1035 121332   in -- -- in in 14 45 25 35 -- -- 14 60
1036 1223212  in -- in in -- 13 -- 22 25 13 24 56 42
1037 1212212  in -- in in -- 12 14 57 -- -- 46 45 66
1038 3333222  in in in in in 12 24 14 13 14 55 66 14
1039 21331231 in -- in in -- 34 -- 14 68 33 66 77 110
1040 2123122  in -- in in in -- 11 35 12 34 36 57 70
1041 2223233  in in in in in 11 14 13 35 45 35 57 16
1042 3212123  in -- -- -- in 11 11 24 67 -- 57 56 24
1043 222322   in in in in -- 22 -- 23 -- 23 35 36 7
1044 3311322  in in -- in -- 13 34 13 57 -- -- 46 84
1045 22331223 in in in -- -- 14 33 13 46 -- 45 57 336
1046 23211223 in in in in in 13 -- 12 35 12 56 68 224
1047 22232221 in in in in in 12 33 13 58 13 56 77 4
1048 3322302  -- in in in in 11 -- 57 24 -- 45 55 144
1049 32222232 in -- in in in 13 14 13 25 35 57 68 28
1050 32232303 in in in in in 13 23 12 25 46 46 67 52
1051 22133222 in in in -- in 35 13 -- 78 14 58 -- 339
1052 21222323 in in in in in 25 14 34 47 -- 57 77 85
1053 2022322  in -- in in in 13 11 34 35 -- 55 36 29
1054 313332   in in in -- in 13 13 13 23 -- 24 46 15
1055 23321331 in in in in in 14 22 13 46 35 66 67 333
1056 133222   -- in in in in 22 45 13 56 13 -- 36 16
1057 12221232 in in in -- in 56 67 24 78 14 -- 68 207
1058 2211232  in in -- -- -- 33 35 14 46 -- 47 23 4
1059 3233333  in in in -- -- 23 24 11 -- -- 47 56 293
1060 22333323 in in -- -- -- 14 55 22 57 -- 46 58 32
1061 12302233 -- -- in in -- 58 12 14 12 25 24 67 426
1062 2231221  -- -- in -- in 11 12 12 12 45 35 67 65
1063 22332022 in in in -- -- 23 14 12 35 12 24 78 14
1064 12303331 in in in in in 12 12 13 55 55 56 68 60
1065 20212323 in -- in in -- 33 13 36 57 68 68 -- 28
1066 32332122 in in -- -- in 46 13 -- 67 -- 67 23 12
1067 23320321 in in in in in 11 22 11 35 -- 47 67 227
1068 2222333  in in in in in 13 13 12 46 36 55 36 16
1069 322323   in in in -- in 13 35 14 34 -- 56 -- 114
1070 302313   in in in in -- 12 -- 36 44 -- 34 35 128
1071 3233222  in in in in in 13 -- 11 25 23 57 66 400
1072 333033   in in -- -- -- 13 14 12 36 -- 14 12 80
1073 232322   in -- in in in 14 14 34 24 -- 56 -- 44
1074 22211223 in in in -- in 13 -- -- 46 12 46 77 254
1075 212222   in -- in -- in 13 -- -- 24 12 35 45 14
1076 3312021  -- -- in -- in 14 14 14 14 24 12 66 199
1077 12233331 in -- in -- in 11 34 -- 57 58 67 58 60
1078 2211333  -- in in in in 14 12 57 45 -- 46 47 256
1079 23223222 in in in -- in 12 34 13 45 45 66 58 66
1080 30233233 -- in in -- in 11 -- -- 45 46 46 77 424
1081 3033233  in in -- -- in 33 34 46 45 -- 46 46 24
1082 22213202 in in in in -- 13 46 12 46 35 58 -- 28
1083 332211   in in in -- -- 13 12 -- 46 12 13 35 36
1084 32223221 in -- in -- in 11 44 -- 55 13 47 67 21
1085 3023321  -- in in in in 11 34 12 47 35 35 66 5
1086 3303223  -- in in in -- 56 46 12 -- 24 14 46 309
1087 3333223  in in in in in 14 14 12 35 33 47 67 8
1088 22222323 in in in in in 12 13 12 44 58 66 58 132
1089 232332   in in in in -- 14 24 14 34 -- 46 46 61
1090 22222221 in in in -- in 12 -- -- 47 -- 36 67 264
1091 23123222 -- in in in in 14 44 14 45 24 36 47 448
1092 12233232 in in in in in 14 35 24 47 35 36 68 302
1093 22222231 in in in in in 13 25 12 45 46 46 67 176
1094 2222232  in in in in in 14 36 23 47 66 57 -- 159
1095 323222   in -- in in in 13 -- 11 33 13 36 36 14
1096 12130233 in in -- -- in 45 68 12 47 -- -- 68 32
1097 2331112  in -- in in in 13 12 35 36 56 47 -- 2
1098 3232223  in -- in in -- 13 13 36 57 56 -- 47 36
1099 3130232  in in in in in 13 25 14 36 56 57 -- 259
1100 33123322 in -- in -- in 13 14 45 66 77 58 -- 115
1101 203222   -- -- in in in 34 35 14 12 -- 33 35 301
1102 32332112 in in in in in 14 14 13 34 24 56 68 21
1103 3323331  in in in in in 12 23 11 46 46 35 47 44
1104 33223221 in -- in -- in 12 46 -- 55 -- 68 67 6
1105 2223212  in in in in in 13 25 14 46 22 67 -- 10
1106 21213333 in in in in in 11 14 35 23 46 57 68 24
1107 12233222 in in in in in 13 14 22 47 44 36 68 127
1108 23222222 -- -- in in in 11 67 57 47 -- 45 66 16
1109 33322021 in in in -- in 12 13 14 36 25 25 77 30
1110 3220333  in -- in -- in 11 12 57 36 -- 56 67 4
1111 2332322  in -- in in -- 22 13 35 -- -- 55 47 120
1112 22332222 in in in in in 11 45 34 78 -- 58 -- 32
1113 12321223 in in in -- in 11 14 -- 25 13 66 67 470
1114 2312222  in -- in in in 13 13 36 56 57 47 -- 8
1115 132332   in -- in in -- 13 14 25 -- -- 35 36 306
1116 12332322 in in in -- -- 36 56 45 58 23 88 -- 32
1117 2323122  in in in in in 13 -- 13 33 23 34 67 60
1118 21313112 in in -- in -- 14 14 23 77 -- 36 12 347
1119 12132232 in in in in -- 35 46 14 78 12 67 78 2
1120 3222221  in in in -- -- 34 11 -- -- 33 47 67 7
1121 22223213 in in in in in 11 14 12 44 45 58 58 16
1122 213222   in -- in -- -- 12 24 -- 13 13 35 36 11
1123 3323223  in in in in -- 13 23 12 -- 35 47 67 328
1124 33133322 in in in in -- 12 47 12 58 -- 55 77 482
1125 12211223 in in in in in 13 47 13 77 57 -- -- 60
1126 23232132 in -- in in -- 11 12 35 56 35 35 68 110
1127 12222232 in in in in in 13 25 14 58 55 56 68 14
1128 2312302  in in in in -- 12 -- 14 36 13 35 55 342
1129 2023323  in in -- -- -- 13 44 33 56 -- 36 35 24
1130 330232   in in -- -- in 14 25 13 46 -- -- 46 44
1131 232132   in -- in -- -- 13 14 35 -- 13 46 56 118
1132 31310233 -- in in in in 25 67 11 67 67 -- 78 35
1133 222323   in in in in -- 12 34 14 55 46 -- -- 36
1134 2222212  in in in -- in 24 45 47 45 14 -- 67 11
1135 323322   -- in in -- in 13 -- -- 33 13 36 46 99
1136 132213   in in in in in 13 13 23 34 25 36 -- 2
1137 322303   in -- in -- -- 14 13 24 -- 12 24 36 168
1138 233321   in -- in -- -- 13 14 34 35 -- 24 46 8
1139 23311131 in -- in in -- 35 13 68 -- -- 56 57 9
1140 223222   -- -- in in in 25 13 34 35 -- 34 35 80
1141 2322323  in in in -- in 23 13 -- 25 12 56 57 56
1142 3223333  in in in in in 13 13 12 35 46 55 57 96
1143 121222   in in in -- -- 12 -- -- 44 23 36 46 18
1144 22221332 in in in in in 14 14 11 34 35 67 68 110
1145 21213321 in in in in in 11 14 11 46 47 58 68 24
1146 2122321  in in in in in 12 12 25 13 -- 47 66 5
1147 322223   in in -- -- in 22 13 -- 45 -- 46 11 157
1148 2333322  in in in in in 12 12 11 13 34 55 66 50
1149 22233222 in in in in -- 13 46 13 36 13 45 77 14
1150 3322222  in in in -- -- 12 14 25 46 44 36 36 44
1151 3332222  in in in -- in 12 13 14 23 34 35 46 22
1152 13223332 in in in in in 13 25 13 57 12 58 77 30
1153 233232   in -- in -- in 13 11 -- 34 34 45 46 15
1154 11212022 in in in in -- 14 25 35 -- -- 46 78 116
1155 22313232 in in in in in 13 13 12 13 14 57 78 172
1156 3122321  -- -- in in -- 22 14 14 24 23 47 67 16
1157 3211313  in in -- in -- 25 35 11 -- -- 45 57 54
1158 23223233 in -- in in in 12 12 36 35 35 57 77 240
1159 32233232 in in in in -- 45 46 13 77 25 -- 78 51
1160 233233   in in in in -- 13 36 11 45 36 66 -- 8
1161 2130323  in in in -- -- 14 23 33 55 56 57 -- 155
1162 3323322  in in in in in 12 22 13 25 24 55 57 14
1163 22332202 in in in in in 14 12 14 33 44 45 58 32
1164 1321223  in -- in in -- 13 22 33 45 -- 47 57 15
1165 131223   in -- in in in 11 22 44 44 35 56 -- 1
1166 3322222  in in in in in 46 -- 25 57 57 -- 57 3
1167 2333022  in in in in -- 13 24 11 66 14 -- 67 20
1168 3221111  in -- in in -- 12 14 57 -- -- 14 45 10
1169 333223   in in in in in 14 -- 12 35 13 36 36 24
1170 1112323  in in -- -- in 12 46 13 56 -- 67 57 112
1171 23213231 in in in in in 12 13 14 25 25 67 57 168
1172 12233323 in in in in in 24 34 11 58 22 56 68 8
1173 23122222 in in in in in 13 46 12 47 14 78 -- 125
1174 1122123  -- in in in in 13 25 12 56 24 -- 67 117
1175 323321   in -- in in -- 13 -- 12 46 13 35 36 172
1176 2223322  in in in -- -- 11 35 23 36 14 47 66 82
1177 3022332  in in in in in 11 35 47 35 -- 57 -- 147
1178 21222213 in in in in in 12 55 12 67 13 -- 68 12
1179 11222323 in in in in -- 33 55 14 78 57 23 -- 258
1180 333232   in in in -- -- 12 34 13 56 12 -- 56 52
1181 23123332 in in in in in 23 67 14 57 14 -- 88 63
1182 323223   in in in in -- 14 24 11 55 14 -- 56 27
1183 2121222  in in in -- in 12 13 -- 13 -- 46 57 4
1184 23233312 -- in in in in 14 58 77 45 -- 56 67 258
1185 223222   in -- -- in -- 12 12 24 55 -- 34 13 144
1186 2222323  in in in in in 13 -- 13 24 13 46 36 220
1187 3333222  in in in in in 13 14 14 34 34 57 47 21
1188 2331221  in in in in -- 14 24 11 -- 22 23 36 130
1189 22212012 in in in -- -- 12 -- -- 78 34 35 35 18
1190 21332211 in -- in -- -- 11 13 47 57 -- 46 46 160
1191 12231333 in in in in in 14 23 14 35 35 68 68 248
1192 1131222  in in in in in 13 22 24 14 46 67 -- 27
1193 2212332  in in in in -- 13 -- 77 55 -- 56 57 90
1194 2233322  in in in in in 14 14 14 25 14 47 56 131
1195 321321   in in in -- -- 12 34 -- -- 13 35 25 52
1196 211221   -- in -- in in 36 45 13 36 -- 22 12 118
1197 3332232  in in in in in 12 14 14 33 35 35 67 14
1198 3202122  in in in in -- 12 56 13 -- 13 46 -- 39
1199 32230321 in in in in in 12 14 13 45 25 68 68 8
1200 3321032  in in in in in 34 -- 13 47 23 67 -- 19
1201 23232322 in in in in in 11 35 14 34 46 66 57 42
1202 13212333 in in in -- -- 12 56 -- 68 13 66 68 94
1203 2332223  -- in in in in 12 23 14 35 14 45 67 327
1204 2322321  in in in in in 12 -- 14 46 24 56 57 234
1205 3123232  in in in in in 36 35 34 46 -- 67 -- 8
1206 2331122  in in in in in 11 -- 12 13 22 57 56 14
1207 1322322  in -- in -- -- 12 13 -- 55 24 55 67 491
1208 332213   in in -- in in 14 23 45 35 -- -- -- 406
1209 2323222  in -- in -- -- 11 13 46 -- 44 56 57 110
1210 33210122 in in -- -- in 34 36 68 77 -- -- 68 1
1211 32233232 in -- in in in 14 14 13 24 35 68 57 304
1212 12213312 in -- in in in 11 46 58 56 -- 68 -- 7
1213 3311321  in in in -- -- 22 22 -- 47 -- 56 66 20
1214 22231221 -- in in in in 12 -- 14 44 12 46 77 126
1215 32222332 in in in in in 14 34 13 46 56 36 68 84
1216 33322302 in in in in in 13 24 11 33 44 56 46 32
1217 322223   in in in in in 14 36 12 35 36 56 -- 6
1218 33311312 in in in in in 13 46 11 56 12 78 -- 3
1219 3222322  in in in in in 11 25 12 25 12 -- 47 34
1220 32122212 in in in in -- 13 67 14 -- 14 56 -- 239
1221 12232122 in in in in -- 24 24 13 58 23 -- 68 22
1222 3233222  in -- -- in -- 13 12 47 47 -- 44 34 144
1223 31323221 in in in in in 14 14 13 56 35 58 58 48
1224 3220222  in in in -- -- 14 23 56 -- 13 57 66 51
1225 32333231 in in in in in 23 25 33 34 36 66 58 8
1226 22213322 -- in in in -- 78 68 12 11 13 57 68 12
1227 1232322  in in in -- -- 13 36 22 36 -- 35 67 14
1228 2201323  in in in in in 23 46 24 47 67 -- -- 15
1229 222323   in in in in -- 14 33 13 36 12 -- 36 2
1230 222133   -- in -- in in 45 46 12 36 -- 24 14 277
1231 2232222  in in in in in 13 -- 13 45 24 45 46 221
1232 33133332 in in in in in 12 35 13 46 24 68 78 228
1233 21133213 in in -- -- in 13 56 78 58 -- -- 68 27
1234 3012232  -- in in in in 13 67 14 44 -- 45 67 43
1235 3223322  in in in in in 11 13 14 35 35 35 56 14
1236 3023332  -- in in -- in 35 35 46 45 12 36 57 85
1237 311233   in -- in in in 14 33 36 35 -- 56 -- 6
1238 31312133 in in in in in 23 58 13 68 35 -- 68 32
1239 2331123  in in in in in 14 14 14 56 47 67 -- 227
1240 3222222  in in in in in 13 12 11 46 -- 35 57 18
1241 23111122 in in in in in 36 -- 14 58 23 68 -- 112
1242 23212223 in in in in -- 12 13 11 57 24 36 77 44
1243 33332223 in in in in in 23 14 11 35 12 47 47 8
1244 32233232 in -- in in in 11 13 14 46 24 35 68 164
1245 233122   in in in in -- 14 -- 13 13 12 23 35 93
1246 223223   in in in in -- 13 23 14 36 24 -- 46 57
1247 3223123  -- in in in in 23 57 11 46 12 67 -- 132
1248 21221232 in in in -- in 14 13 12 24 46 68 68 64
1249 22113233 in in in in -- 14 57 12 68 13 -- 78 60
1250 2231222  in -- in in in 13 -- 12 34 23 45 56 111
1251 3222232  in in in in in 13 45 12 66 23 -- -- 164
1252 3232321  in in in in in 12 12 13 23 45 35 46 8
1253 3122222  -- in in in -- 12 46 14 24 33 13 47 466
1254 3232232  in in -- -- -- 11 44 13 56 -- 67 13 18
1255 13232331 in -- in in -- 13 25 36 58 25 57 68 227
1256 32302233 in in in in in 55 56 12 67 35 68 -- 3
1257 122231   in in in in -- 13 35 13 45 55 -- -- 8
1258 2221222  in in in in -- 11 22 13 35 -- 45 67 69
1259 32321322 in in in in -- 13 14 11 36 57 46 77 127
1260 2333323  in in in in in 12 12 12 13 25 56 57 72
1261 233222   in in in in in 11 -- 13 35 14 14 36 21
1262 3232222  in in in -- in 23 12 -- 24 14 55 46 36
1263 2323231  in in in -- in 13 33 12 36 45 47 -- 336
1264 33202122 in -- -- in in 34 55 57 77 -- -- 78 2
1265 2231321  in -- in -- in 14 14 -- 23 -- 35 57 52
1266 13331222 in in in in in 14 13 12 57 45 46 68 7
1267 12122332 in in -- in -- 58 66 22 -- -- 68 12 78
1268 3333231  in in in in in 14 14 11 34 35 47 46 76
1269 122123   in in in -- -- 12 -- -- 45 12 13 55 29
1270 2322333  -- -- in in in 56 13 12 33 23 57 67 272
1271 3231323  in -- in -- in 13 -- -- 35 13 47 46 166
1272 123233   in -- in -- in 14 14 56 36 14 -- 36 186
1273 1221231  in in in in -- 13 -- 13 47 34 55 47 159
1274 2323323  in in in in in 11 14 11 44 46 55 57 16
1275 2312232  in in -- -- -- 13 46 34 56 -- 67 11 10
1276 33233223 in in in -- in 14 23 22 35 13 55 47 282
1277 2032332  in in in -- -- 35 -- -- 57 33 45 66 47
1278 2312212  in -- -- -- in 14 25 46 34 -- 46 57 409
1279 1303221  in -- in in in 14 -- 23 24 -- 47 66 26
1280 233022   in -- -- -- in 14 13 23 35 -- 35 56 36
1281 32222322 in -- in -- in 13 14 36 47 12 46 58 84
1282 3223332  in in in in in 13 12 13 34 25 35 56 114
1283 2320133  in -- -- -- in 14 12 57 57 -- 66 13 82
1284 321122   in -- -- in in 12 14 45 36 -- -- 46 92
1285 3332331  in in in in in 11 23 12 13 14 35 56 58
1286 21221022 in in in -- in 12 -- -- 14 -- 14 77 12
1287 33133123 in -- in -- in 11 33 -- 24 -- 66 67 8
1288 3322202  in in in -- in 14 -- -- 35 -- 35 45 11
1289 33233233 in -- in -- in 12 46 -- 55 -- 66 67 12
1290 23132321 in in in in in 14 33 13 35 25 58 78 60
1291 2233032  in in in in -- 12 14 14 67 24 -- 67 75
1292 23233333 in in in in in 14 35 12 36 13 68 78 148
1293 2023322  in in in -- -- 14 13 13 45 34 35 57 22
1294 3220222  -- -- in in in 57 -- 13 14 12 55 67 7
1295 22333202 in in in in in 12 25 23 35 45 46 56 64
1296 3331131  in -- in -- -- 14 13 -- 47 23 46 47 181
1297 32323232 in in -- in -- 13 57 13 78 -- 57 34 180
1298 1213312  -- -- in in in 46 -- 13 35 12 45 47 98
1299 220232   -- in -- in in 12 24 56 45 -- 11 24 332
1300 2222223  in -- in in -- 13 24 25 -- 35 56 67 8
1301 3111332  in in in -- in 13 11 -- 34 -- 57 57 6
1302 133223   in in -- in -- 13 35 34 -- -- 46 25 493
1303 3212322  in in in in in 11 -- 12 47 33 47 47 14
1304 33211323 in in in -- in 12 13 -- 58 13 36 78 472
1305 32322223 in in in -- in 14 25 13 58 -- 58 58 120
1306 221331   -- in in -- in 12 -- -- 13 13 25 46 94
1307 313202   in in -- -- in 14 24 11 24 -- 46 36 48
1308 33232232 in in in in -- 13 25 14 57 13 58 57 264
1309 2220333  in in in in -- 14 24 14 36 35 -- -- 133
1310 22221322 in in -- -- in 22 56 33 46 -- 58 24 99
1311 322321   in -- in -- in 11 -- -- 24 14 14 36 14
1312 22023232 in -- in -- -- 46 47 68 -- 46 46 77 12
1313 12132223 in -- in -- in 23 45 68 68 12 68 -- 72
1314 122332   in in in in -- 13 24 23 46 25 -- -- 99
1315 31332221 in in in in in 13 23 24 46 24 46 77 12
1316 22222322 in -- in in in 22 22 57 66 36 -- 78 2
1317 232322   -- in in -- in 14 45 12 13 13 24 14 234
1318 31322122 in in in -- in 14 45 14 77 14 88 -- 92
1319 21322232 in in in in in 14 58 14 57 24 -- 78 288
1320 2312112  in -- in in -- 12 12 46 -- -- 24 57 22
1321 22333321 in in -- -- in 13 55 12 46 -- 68 25 322
1322 2303332  in in in in in 13 44 12 45 -- 67 -- 306
1323 22323231 in in in in in 13 35 12 25 58 57 58 48
1324 231322   in in in in in 13 34 22 36 56 -- -- 16
1325 1222332  in in -- in -- 14 45 13 56 -- 47 46 463
1326 322322   in in in -- -- 13 12 -- 34 -- 34 55 171
1327 20232323 in -- in in -- 33 13 35 68 57 56 -- 22
1328 32202213 in in in in in 12 56 12 57 24 -- 58 18
1329 2232322  in in in in in 14 25 13 14 14 57 57 28
1330 20123332 in in in in in 11 33 13 47 45 56 67 14
1331 233221   in in -- -- -- 14 24 14 45 -- 45 25 140
1332 13222332 in in in in in 13 23 23 57 55 68 68 100
1333 311222   in in in -- -- 14 12 -- 34 -- 44 36 7
1334 23212331 in in in in -- 34 55 11 78 -- 68 -- 203
1335 232322   in -- in in -- 13 13 23 56 34 14 -- 55
1336 112222   in -- in in -- 12 24 34 36 46 46 -- 2
1337 21233233 in -- in in -- 46 -- 12 68 34 46 58 60
1338 22123223 in in in in in 46 -- 12 57 12 58 -- 302
1339 1333123  in in in -- -- 13 23 13 56 22 -- 47 50
1340 303323   in -- in -- -- 11 14 34 -- 14 45 55 168
1341 222321   in in in in in 13 24 13 36 44 46 -- 4
1342 13222132 in -- in in -- 24 14 14 67 57 -- 68 24
1343 2322122  in in -- -- in 34 14 -- 46 -- 57 24 24
1344 222233   in in in -- in 13 -- -- 34 -- 24 46 6
1345 12332223 in in in -- -- 11 14 33 57 13 57 78 66
1346 3312232  in -- in -- -- 35 44 47 -- 13 56 47 12
1347 23233212 in in in in in 14 13 14 34 44 55 78 114
1348 1222131  in in in in -- 13 -- 13 -- 34 45 36 490
1349 132132   in in -- in -- 13 13 22 36 -- -- 46 70
1350 322123   in in -- -- in 13 14 -- 55 -- 45 12 276
1351 232231   in -- in -- -- 13 22 35 -- 11 24 56 91
1352 21233232 in in in -- in 11 24 14 57 44 56 58 265
1353 23232302 in in in in in 12 13 13 35 35 56 56 32
1354 2333223  in in in -- in 14 34 56 47 13 67 -- 374
1355 201322   in -- -- -- in 12 33 34 46 -- 34 12 12
1356 1322232  in in in in in 13 12 23 34 -- 46 66 32
1357 13323322 in in in in in 13 46 14 55 -- 66 67 226
1358 1232232  in -- in in -- 13 14 66 -- -- 35 47 333
1359 2233222  in in in in in 12 25 13 24 45 35 67 14
1360 3212312  -- in in -- in 14 36 55 24 11 46 57 74
1361 23232133 in in in in in 34 46 12 78 12 58 -- 12
1362 213022   in in in in -- 13 24 13 56 -- 66 -- 8
1363 3223221  in -- -- in in 12 14 57 55 -- 57 46 312
1364 322302   in in in in -- 13 13 12 45 -- 13 -- 405
1365 32223222 in in in in in 14 24 13 24 34 58 68 92
1366 2333322  in in in in in 13 13 13 13 44 56 56 64
1367 21222223 in in in in -- 46 47 13 68 34 -- -- 12
1368 22223111 in in in in in 13 -- 68 45 -- 36 67 6
1369 3202133  in in in in -- 13 -- 14 56 14 55 57 12
1370 2232233  in in in in -- 11 36 14 47 -- 47 57 18
1371 2223032  -- in in in -- 12 46 12 23 24 36 66 97
1372 3232331  in in in in in 11 23 12 13 34 56 46 58
1373 13322223 in -- in in in 11 13 35 14 14 46 57 24
1374 303123   in -- -- in in 13 13 14 36 -- 34 45 453
1375 22323023 in in in -- -- 33 11 -- 56 23 45 57 58
1376 122323   in in in -- in 13 -- -- 35 24 34 36 12
1377 3231222  in in in -- -- 13 35 14 46 13 67 -- 18
1378 23330132 in in in -- -- 13 34 35 68 14 36 68 20
1379 3321112  in in in in -- 12 23 12 45 56 -- -- 7
1380 23323321 in in in in in 34 57 11 46 22 88 -- 2
1381 22022132 in -- in -- in 13 12 56 55 58 88 -- 140
1382 202231   in in in in in 13 -- 11 35 46 46 -- 27
1383 3132323  in in in in in 14 44 12 55 36 67 -- 77
1384 2023332  -- -- in in in 56 11 14 46 14 35 56 111
1385 2223122  in in in in in 12 23 11 45 24 -- 47 218
1386 3232122  -- in in -- in 13 -- -- 24 24 47 57 378
1387 212323   -- in in -- in 12 14 11 14 -- 14 46 91
1388 32313131 in in in in in 12 12 12 34 34 58 78 30
1389 233323   in in in in in 13 24 11 35 -- 36 55 23
1390 3223331  in in in -- in 13 13 -- 46 -- 45 66 195
1391 3333223  in in in in in 12 14 12 23 24 25 67 16
1392 2222221  in in in in in 14 24 13 14 -- 55 46 14
1393 12023221 in -- in -- in 12 -- -- 46 45 58 78 68
1394 13112321 in in in in in 12 13 35 46 -- 56 47 14
1395 33122223 in in in -- -- 14 23 12 56 -- 57 68 240
1396 3333223  in in in in in 14 36 14 66 14 -- 57 422
1397 32231223 in -- in in -- 14 14 25 58 46 -- 68 380
1398 13323322 in in -- -- in 35 56 13 36 -- 57 47 474
1399 31123322 in in in in in 13 35 12 46 56 36 47 14
1400 2323321  in in in in in 14 13 12 44 46 35 56 8
1401 222211   in in in in in 12 -- 12 46 12 -- 46 8
1402 22323023 in -- in -- in 12 13 33 33 -- 35 77 32
1403 2120231  in in in -- -- 23 -- -- 57 12 55 56 16
1404 322222   in -- in in -- 13 -- 12 45 13 25 36 32
1405 123322   in in in in -- 12 14 14 36 35 14 -- 284
1406 12332221 -- in in in in 34 -- 78 35 -- 68 58 6
1407 223223   in -- -- in in 22 24 55 24 -- 35 12 33
1408 3013121  in in -- in in 11 36 56 46 -- -- 34 41
1409 22333312 in -- in in in 13 11 36 13 44 35 66 98
1410 23312223 in -- in in -- 14 13 35 67 45 24 78 32
1411 2321222  -- -- in in in 12 25 14 47 -- 45 57 324
1412 1232332  in -- in -- in 11 55 66 46 12 -- 67 6
1413 222322   in in in -- in 13 14 -- 56 22 -- 56 492
1414 123222   in -- in in in 13 25 34 33 34 -- 66 1
1415 323322   in in in in -- 13 24 13 36 22 66 -- 2
1416 22222123 -- in in in in 12 55 13 34 24 35 47 199
1417 1233322  in in in in -- 34 -- 12 -- 23 45 66 271
1418 122233   in in in -- in 13 -- -- 36 -- 46 46 6
1419 323022   -- in in in in 12 13 14 35 55 56 -- 58
1420 23223123 in in in -- -- 13 33 12 56 55 56 68 120
1421 232212   in in in -- -- 13 -- -- 34 22 36 35 18
1422 2233232  in in in in -- 13 24 13 66 13 36 57 38
1423 32321131 in in in in in 12 14 12 23 56 46 58 8
1424 3123212  in in in in in 13 14 14 47 35 47 -- 157
1425 3333233  in in in in in 13 14 12 33 25 47 67 104
1426 203222   in in in in in 12 -- 46 33 -- 44 46 3
1427 22212123 in in in in -- 14 44 11 77 46 68 -- 18
1428 13322222 in in in in in 13 35 13 47 -- 47 68 83
1429 212222   in -- in -- -- 13 22 36 -- 13 34 35 114
1430 22232333 in in in in in 11 33 25 34 45 68 68 136
1431 33230321 in in in in in 13 25 12 68 68 68 -- 201
1432 30122331 in -- -- in -- 35 11 47 47 -- 68 34 25
1433 121231   in in in in in 24 -- 13 25 13 -- 36 8
1434 23233321 in in in in in 14 44 13 35 24 66 58 12
1435 3213132  in in -- in in 44 -- 57 57 -- 46 12 4
1436 22113221 in in in in in 14 -- 13 47 25 56 67 470
1437 232212   -- in in -- in 13 36 23 13 12 34 45 5
1438 2233101  in -- in -- -- 13 24 -- 36 14 24 44 49
1439 32330222 in in in in in 14 13 12 23 14 68 67 21
1440 221232   in in in -- -- 13 -- -- 46 36 46 46 10
1441 223322   in -- in -- in 14 24 -- 23 -- 44 45 8
1442 31213213 in -- in -- -- 12 14 33 47 34 47 58 446
1443 21332222 in in in in in 13 13 13 34 34 67 68 258
1444 1121222  -- -- in -- in 24 56 47 12 22 36 57 16
1445 3322322  in in in in in 13 34 14 46 14 47 -- 28
1446 3323233  in in in in in 13 14 14 36 47 46 56 16
1447 222032   in in in in in 13 -- 12 55 25 66 -- 78
1448 2132123  in in in -- in 13 24 11 23 -- 56 56 8
1449 22203332 in in in in in 13 23 13 56 35 68 58 100
1450 322223   -- in in in -- 23 36 13 13 14 11 36 23
1451 2123322  -- in in in in 47 25 12 47 14 -- 57 295
1452 33301222 -- in in in in 12 56 13 13 23 57 57 33
1453 2321322  -- in in -- in 13 13 35 47 12 57 56 69
1454 3222022  in in in -- in 11 13 -- 33 11 44 46 7
1455 233223   in -- in -- -- 13 24 14 46 -- 35 45 8
1456 2233222  in in in in in 13 -- 13 45 33 56 47 280
1457 3222231  in in in in in 12 24 56 34 -- 36 -- 106
1458 3223321  in in in in in 12 24 14 35 44 36 67 8
1459 22222111 in -- in in in 12 12 35 58 34 -- 68 8
1460 223133   in -- -- in in 14 11 25 55 -- 56 12 69
1461 13112322 in in in -- in 13 22 44 47 56 57 58 11
1462 322222   in -- in -- in 13 12 -- 13 -- 34 36 4
1463 2323122  in in -- in in 14 35 66 67 -- -- -- 34
1464 22231131 in in in -- in 56 12 -- 68 24 -- 68 56
1465 32123222 in -- in -- in 13 -- -- 58 14 68 58 282
1466 32122302 in in in in in 12 46 11 58 24 58 -- 2
1467 223321   in -- in in -- 14 13 33 35 -- 35 35 18
1468 33333222 in in in in in 12 33 14 44 46 56 57 84
1469 32223211 in in in in in 13 14 12 46 35 36 47 8
1470 2133122  -- in in -- in 12 -- -- 33 14 45 57 425
1471 221221   in in in -- in 13 14 12 46 55 -- -- 4
1472 3121221  in in -- in -- 12 46 24 47 -- -- 47 4
1473 222221   in -- -- in -- 13 22 13 46 -- 35 13 18
1474 2222222  in in -- in -- 13 36 13 46 -- -- 45 387
1475 1223332  in in in in in 13 22 24 46 45 25 47 28
1476 312102   in in -- in in 13 11 14 23 -- -- -- 18
1477 233232   in in in -- -- 12 23 14 36 11 -- 36 131
1478 3233202  in in in in in 12 -- 12 24 23 46 45 48
1479 10122321 in -- in in in 13 -- 12 55 14 46 77 8
1480 2121132  in -- in -- -- 12 14 23 46 -- 35 56 8
1481 13312221 in in in -- -- 14 13 -- 55 -- 68 67 192
1482 2132211  -- -- in in in 13 -- 25 13 34 14 57 106
1483 22031222 in in -- in -- 12 57 12 67 -- -- 68 24
1484 3221031  -- in in in in 13 35 11 13 67 67 -- 86
1485 23332322 in in in -- -- 11 45 25 58 -- 56 58 21
1486 2212223  in -- in in -- 14 14 57 -- -- 24 45 184
1487 31232231 in in in in in 13 -- 14 56 23 57 68 435
1488 3122202  -- in in in in 13 24 14 25 33 -- 57 21
1489 23321223 in in in in -- 13 14 13 14 23 58 58 32
1490 3222232  in in in -- in 24 47 11 46 -- 57 -- 4
1491 210223   in in in in in 14 -- 12 46 24 -- 46 6
1492 233223   in -- in in in 12 -- 14 33 13 36 36 24
1493 113222   in in in -- in 14 24 -- 35 35 46 -- 237
1494 323222   in in in in in 13 24 14 25 34 56 -- 73
1495 3323233  -- in in in in 11 46 12 46 12 47 67 90
1496 3232331  in -- in -- -- 12 11 35 45 -- 33 47 90
1497 1333331  in -- in -- -- 24 23 46 46 14 35 47 18
1498 233132   -- in in in in 11 24 12 13 33 35 56 11
1499 22232223 in -- in -- in 13 12 34 23 -- 57 78 48
1500 212222   in in in in in 11 13 14 45 35 46 -- 4
1501 2232212  -- in in in in 13 -- 56 14 -- 45 45 126
1502 2232323  in in in in -- 13 23 12 55 34 34 56 108
1503 3223232  in -- in in -- 11 11 34 46 45 46 57 16
1504 323333   in in in -- in 13 14 11 33 -- 25 46 16
1505 1322233  in in in in -- 14 35 14 -- 33 55 56 32
1506 221333   -- -- in in -- 45 11 12 14 12 44 46 4
1507 2222233  in in in in in 13 14 11 44 -- 57 57 55
1508 23323322 in in in in in 13 35 13 25 14 46 68 21
1509 20322232 in -- in in -- 12 11 13 68 45 35 68 270
1510 323322   in in in in -- 12 25 13 -- 34 25 35 11
1511 332231   in in -- -- in 24 24 14 46 -- -- 11 165
1512 3333322  in in in -- in 22 33 14 24 11 25 47 21
1513 2023332  in -- in -- in 14 14 36 34 -- 45 57 32
1514 201223   -- in -- in in 12 46 34 36 -- 12 34 129
1515 12333323 in -- in in -- 13 24 24 68 36 24 67 482
1516 2122221  in in in -- -- 12 33 24 -- -- 47 57 42
1517 2323232  in in in -- -- 34 14 -- 67 -- 47 36 9
1518 3232123  -- in in in in 34 45 13 67 22 57 -- 16
1519 12332222 in in in in in 12 56 14 58 24 -- 88 24
1520 13012323 in in in in in 44 46 14 67 67 -- 78 6
1521 2232221  in in in in -- 12 47 14 66 -- 67 -- 20
1522 131322   -- in in -- in 13 13 35 12 -- 36 55 58
1523 233303   -- in in -- in 13 13 46 24 11 23 36 42
1524 32222322 in in in in in 11 -- 68 56 -- 58 58 154
1525 22132133 in in in -- -- 36 34 13 -- -- 66 47 32
1526 313323   in in in in in 12 25 13 36 25 -- 46 113
1527 22322223 in -- in in in 13 13 36 36 14 47 58 48
1528 31113331 in in in in -- 14 -- 13 -- 23 68 77 364
1529 3302332  in in in in in 13 25 13 56 13 -- 57 286
1530 22332022 in in in in in 12 23 13 13 14 57 57 14
1531 2222221  in in in -- in 24 11 -- 45 -- 35 56 3
1532 3132012  in -- in in in 12 14 13 34 67 -- -- 20
1533 12202122 -- in in in -- 57 68 24 14 35 14 56 6
1534 2232231  in in in in in 14 13 12 23 34 45 47 8
1535 3220323  in -- -- in -- 12 13 33 55 -- 57 56 186
1536 3222332  in in in in -- 14 34 13 -- 34 57 57 222
1537 333231   in -- in -- in 13 -- -- 24 13 36 36 35
1538 32231321 in in in -- -- 14 -- -- 67 57 47 78 162
1539 312302   in in in in -- 12 14 24 -- -- 34 35 22
1540 2323233  in -- in -- -- 11 13 -- 67 11 56 56 29
1541 3231022  in in in in in 12 22 12 35 -- 47 -- 351
1542 3120233  in in -- -- in 12 13 67 57 -- 57 56 88
1543 23222131 in in -- in in 34 56 13 67 -- -- 58 126
1544 223202   in in in in in 13 -- 12 24 14 -- 46 65
1545 3323333  in in in in in 11 14 13 44 44 55 67 128
1546 2331133  in in in in in 13 -- 14 23 24 55 47 48
1547 22133133 in in in in in 14 33 12 45 35 56 68 32
1548 232232   -- in in in -- 36 46 13 14 12 14 35 208
1549 23133321 in in in in in 23 46 44 55 -- 57 57 10
1550 32323221 -- in in in in 66 58 12 68 24 -- 55 25
1551 222223   in in in in -- 14 46 11 -- 25 -- 36 29
1552 12212133 in in in in in 14 13 57 14 -- 67 68 4
1553 11123132 -- -- in in in 68 68 12 46 35 46 57 9
1554 3033312  in in in in in 14 -- 57 14 -- 45 46 167
1555 222232   -- in in in -- 13 46 13 45 13 14 35 76
1556 32122322 in in in -- in 13 13 46 46 14 57 67 14
1557 22033322 in in in in in 13 14 14 57 13 68 57 7
1558 1233323  in in in in in 14 14 12 23 14 55 57 16
1559 233223   in in -- in in 14 24 55 46 -- -- -- 108
1560 22323111 in in -- in -- 13 46 24 58 -- 55 12 149
1561 3211322  in in in -- -- 35 14 -- 56 -- 56 47 11
1562 31213233 in in in in in 12 24 14 46 57 66 57 48
1563 33220321 in -- -- -- in 33 23 68 68 -- 68 68 40
1564 2123232  in in in in in 14 -- 13 44 36 35 57 406
1565 222223   in -- in in in 14 13 36 14 46 -- -- 132
1566 33233212 in in in in in 14 13 11 34 46 55 57 170
1567 223222   -- -- in in in 25 24 14 13 13 25 45 37
1568 22123333 in in in in in 13 34 12 45 13 57 78 32
1569 323222   in in -- -- -- 11 13 12 24 -- 24 12 210
1570 232122   in in in -- in 13 23 46 36 13 -- 56 14
1571 13322133 in in in -- in 12 14 24 23 14 36 47 303
1572 323323   in in in in in 13 13 13 46 24 -- 66 281
1573 2120222  in in in -- in 24 36 -- 57 12 -- 57 10
1574 31313023 in in in -- in 14 13 13 36 34 56 58 30
1575 322031   in in in in -- 13 25 13 55 -- 36 -- 30
1576 3223311  -- in in in in 14 56 12 23 13 46 36 65
1577 33223332 in in in in in 13 47 12 35 12 67 78 45
1578 233332   in in in -- in 13 14 -- 33 25 44 46 129
1579 2323212  -- -- in in in 47 22 67 13 -- 24 45 480
1580 222331   in in in in in 11 13 14 35 46 36 -- 72
1581 323333   in in in -- -- 14 34 12 36 14 -- 46 191
1582 122332   in -- -- in in 23 46 25 55 -- -- 66 4
1583 23222222 in in in in in 14 13 13 35 44 68 47 35
1584 222231   in in in -- in 25 24 -- 56 14 -- 46 372
1585 21231323 in in in in in 14 24 13 46 58 57 67 16
1586 23332222 in in -- in in 45 44 68 57 -- -- -- 23
1587 1213122  -- -- in in -- 47 46 13 24 14 45 47 52
1588 112232   in -- in -- -- 22 12 -- 35 25 25 36 2
1589 313223   in in in in -- 13 13 24 35 -- 35 -- 150
1590 131331   in -- -- in in 22 23 56 55 -- -- 12 56
1591 33323121 in in -- in in 36 47 68 67 -- -- 24 318
1592 222221   in -- in in -- 11 -- 13 24 14 46 36 16
1593 3231223  in in -- in -- 12 34 12 57 -- -- 13 214
1594 1221332  in -- in in in -- 12 24 45 23 47 45 257
1595 20232332 in -- in in in 13 13 35 14 35 68 57 241
1596 32233323 in in in in in 13 44 14 46 -- 58 47 324
1597 23231322 in in in in in 22 34 14 57 25 57 68 7
1598 332233   in -- in -- in 13 14 36 56 14 -- 36 280
1599 11222023 in in in in in 12 44 25 77 58 58 -- 4
1600 32113022 in in in in in 12 34 13 56 78 -- -- 198
1601 22223211 in in in in in 14 13 13 14 35 55 68 8
1602 311112   in in -- in in 14 -- 66 36 -- 56 12 4
1603 31221222 in in in -- -- 13 45 12 58 13 23 -- 258
1604 22230121 in -- -- in -- 13 35 44 67 -- 36 67 16
1605 322232   in in -- in -- 11 33 14 45 -- -- 35 79
1606 32212323 in in in in in 12 25 14 44 56 66 57 16
1607 222231   in in -- in in 25 35 12 56 -- 45 56 17
1608 322232   -- in in -- in 12 14 36 34 -- 24 45 84
1609 21232222 in in -- -- -- 14 34 11 36 -- 47 77 337
1610 12232231 in -- in -- -- 46 57 68 -- 12 56 68 16
1611 123223   in -- -- -- in 12 24 55 34 -- 55 12 42
1612 1223332  in in in in -- 12 23 22 35 46 46 47 103
1613 330322   -- in in in in 44 46 14 46 13 -- 46 1
1614 3303221  in in in in in 13 44 13 67 24 -- 57 16
1615 3023323  -- -- in in in 44 12 12 44 13 35 66 16
1616 1202132  in in -- in in 45 46 13 46 -- -- -- 31
1617 1333233  in in in in in 11 13 14 35 35 46 57 32
1618 22323122 in in in in in 13 13 13 23 35 57 57 369
1619 233021   in in in in -- 13 -- 66 23 -- 33 36 2
1620 21312223 in in in -- -- 24 24 46 67 -- 57 67 8
1621 12232223 in in in in in 12 14 13 35 47 68 58 104
1622 2233322  in in in in in 11 23 12 13 45 55 67 64
1623 320222   in in in in in 14 -- 12 46 24 -- 46 9
1624 2322311  in in in in -- 13 44 13 -- 25 -- 67 34
1625 30322221 in in in in in 12 34 14 35 -- 58 58 14
1626 333233   in -- in in in 14 14 45 36 -- 36 -- 236
1627 3122233  in -- in in -- 14 13 36 57 -- 55 36 12
1628 1332233  in in in in in 12 25 13 66 36 67 -- 451
1629 3223333  in in in in in 12 24 13 44 24 45 47 112
1630 21332233 in in in in -- 12 55 13 67 36 -- 78 20
1631 22132323 in -- in -- in 25 47 56 66 13 58 -- 174
1632 2232132  in in in in in 23 55 13 57 12 -- 47 4
1633 323322   -- in in in -- 13 35 13 -- 24 13 34 218
1634 32112112 in -- in -- in 13 12 -- 47 14 47 67 14
1635 3132232  in in in in in 14 55 13 57 14 -- -- 80
1636 22223231 in in in in in 13 -- 78 58 -- 56 57 140
1637 11312122 in in in in in 14 13 44 23 -- 56 47 11
1638 23022221 in in in -- -- 13 13 44 56 -- 45 58 8
1639 3322322  in -- in -- in 23 12 -- 14 -- 57 36 20
1640 13123113 in -- in in in 11 35 25 58 77 -- -- 88
1641 2331231  -- in in in in 14 14 13 25 24 35 57 307
1642 222333   -- -- in in in 45 11 14 35 25 36 55 4
1643 223122   in in in in in 14 -- 12 35 14 -- 66 471
1644 321333   -- -- in -- in 35 56 12 11 13 13 46 458
1645 12323223 in -- in in -- 13 14 35 56 35 55 68 108
1646 23232323 in in in in in 12 33 14 44 36 57 57 96
1647 232032   in in -- -- in 11 13 56 36 -- -- 56 54
1648 222302   in in in in in 14 23 14 24 34 -- -- 11
1649 32112322 in in -- in -- 45 55 11 68 -- -- 35 62
1650 230233   in -- in in in -- 14 13 12 46 44 46 4
1651 2323232  in in in in in 13 25 13 36 35 56 46 14
1652 231323   in -- -- -- in 13 13 44 35 -- 35 55 268
1653 133222   in in in in in 13 13 13 56 44 -- 46 2
1654 23223222 in in in in in 12 35 13 77 13 -- 88 446
1655 2022223  in -- in -- -- 12 13 33 45 35 45 36 15
1656 31231212 in in in in in 14 -- 14 33 36 25 77 14
1657 32121312 -- in in in in 12 57 13 23 46 25 58 66
1658 1222212  in -- -- -- in 14 14 56 66 -- 44 24 144
1659 221321   in in -- -- in 14 13 56 45 -- -- 66 18
1660 21132122 -- in in in -- 56 57 45 34 -- 44 58 284
1661 1322022  in in in in in 13 35 13 47 66 -- -- 12
1662 22332221 in in in in in 12 34 11 55 12 46 67 4
1663 21212332 in in -- in -- 44 55 56 67 -- 68 77 4
1664 2112223  in -- in in in 12 14 45 56 55 -- 57 14
1665 22202223 -- -- in in in 57 13 12 25 34 66 58 32
1666 2323322  in in in -- in 13 44 25 57 13 47 -- 208
1667 23222231 in in -- in -- 47 45 46 58 -- 47 14 27
1668 2232231  in -- in -- in 24 12 -- 24 -- 35 47 15
1669 2113132  -- in in in -- 12 56 13 24 23 35 57 7
1670 2222331  in in in in in 13 14 14 45 24 36 36 8
1671 32322232 in in -- -- -- 13 55 11 77 -- 67 13 18
1672 222323   -- in in in -- 36 35 14 12 23 13 24 44
1673 223133   in in in in -- 13 24 12 25 46 -- -- 56
1674 3333332  in in in in in 14 14 11 24 34 57 56 377
1675 2331221  in in in in in 13 -- 13 34 34 57 66 58
1676 2222222  in in in -- -- 13 13 12 -- -- 57 47 118
1677 3201223  in in -- in in 12 -- 67 55 -- 67 57 79
1678 122101   in in -- in in 13 14 44 14 -- -- -- 6
1679 23231121 in in -- -- in 14 35 58 66 -- 68 14 441
1680 332212   in -- in in -- 12 14 36 -- -- 35 35 44
1681 3223222  in in in in -- 13 12 14 34 24 57 67 7
1682 232211   -- in in in in 13 12 13 33 45 45 -- 6
1683 3223233  in -- -- -- in 13 45 67 57 -- 46 14 132
1684 2222331  in in in -- -- 11 45 11 -- -- 55 47 10
1685 23220122 in -- in -- -- 14 14 36 68 -- 33 68 18
1686 22301222 -- in in -- in 11 55 11 35 -- 56 57 22
1687 21322222 in in in in in 11 13 14 23 34 67 47 42
1688 2333123  in in in in -- 14 35 14 47 25 -- 57 68
1689 233222   -- -- in -- in 25 14 24 11 33 22 56 29
1690 232332   in -- in -- in 14 -- -- 33 13 14 46 42
1691 3311231  in -- in -- -- 13 14 67 -- 14 35 57 386
1692 22321322 in in in in in 13 24 14 33 25 66 68 198
1693 223321   in in in in in 13 -- 11 33 23 46 45 12
1694 133323   in in in in -- 13 -- 22 45 24 36 46 61
1695 223123   -- in in -- in 12 45 13 13 14 35 35 4
1696 21213211 in in in in in 35 46 14 66 -- 78 -- 9
1697 32331332 in in in in -- 11 56 13 78 47 58 -- 168
1698 3132212  in in in -- in 13 12 46 24 11 67 -- 4
1699 233202   in -- -- in in 11 11 33 25 -- -- 22 164
1700 2112312  in in in -- -- 13 13 -- 55 23 44 57 79
1701 30222212 in -- in -- in 12 -- -- 47 34 36 47 192
1702 12221131 in in in -- -- 12 -- -- 68 24 66 68 186
1703 22231233 in in in in in 11 33 11 35 -- 66 58 71
1704 332232   in in -- -- in 11 34 -- 45 -- 46 13 298
1705 2222222  in -- in in -- 14 22 25 -- 14 46 46 7
1706 13022232 in -- in -- -- 47 46 67 -- 46 66 68 12
1707 31323132 in in in in in 13 25 13 24 36 25 58 171
1708 32321332 in in in -- -- 44 -- -- 66 33 58 68 47
1709 1321133  in in in -- -- 13 22 66 -- 33 36 57 28
1710 1130132  -- in in in in 22 66 13 67 33 -- 77 4
1711 332132   in in in -- in 11 14 13 34 -- 56 -- 100
1712 223131   in in -- in in 13 35 11 35 -- -- 56 9
1713 13222322 in in in in in 12 14 14 35 55 57 78 56
1714 11113233 in in in in in 57 -- 13 57 46 58 -- 437
1715 2122222  -- in in in in 13 -- 12 45 35 46 57 49
1716 320232   in in in in in 13 45 13 56 24 -- -- 8
1717 232231   in -- -- in in 11 35 36 56 -- -- 46 28
1718 221113   in in -- in in 12 -- 36 14 -- 36 25 7
1719 1322332  in in in -- -- 14 47 -- -- 35 35 67 405
1720 23031222 in -- in in -- 13 13 44 58 67 78 -- 176
1721 1233213  -- -- in -- in 55 22 23 12 13 23 57 23
1722 3122131  in -- in -- in 11 46 57 67 25 -- 57 4
1723 2323333  in in in in in 12 23 13 46 34 55 66 112
1724 33332322 in in in in in 13 35 14 35 46 58 57 168
1725 33331123 in in in in in 12 13 13 36 45 55 57 16
1726 12222321 in in in -- in 13 25 45 47 -- 67 58 80
1727 21123322 in in in in -- 13 34 12 47 14 46 57 7
1728 3231301  -- in in in in 14 23 13 56 35 -- 77 10
1729 33221302 in in -- -- -- 24 24 13 58 -- 67 58 96
1730 12221332 in in in in -- 14 55 13 -- 22 58 68 30
1731 33222321 in in in in in 14 22 13 45 56 46 78 105
1732 223323   in in in in in 12 23 14 55 23 -- 46 28
1733 233302   in in in in -- 13 12 12 -- 13 35 46 32
1734 332323   in in in in in 12 33 14 55 22 -- 46 26
1735 3210322  in in in in in 14 22 35 57 57 -- -- 20
1736 23221323 in in -- -- in 25 45 23 78 -- 77 13 102
1737 32332233 in in -- in -- 12 66 68 -- -- 67 36 370
1738 32233322 in in in in in 14 25 14 45 13 46 77 40
1739 11122313 -- in in in in 14 68 13 77 25 88 -- 96
1740 202332   in in in -- in 12 44 45 36 11 -- 46 35
1741 22122321 in -- in in -- 14 -- 34 66 45 68 58 130
1742 3323231  in in in in in 13 24 14 46 45 55 67 8
1743 2232112  in in in in in 14 -- 12 57 22 -- 57 417
1744 2232122  in -- in in -- 11 12 24 -- 25 13 47 14
1745 222221   in in in in in 14 12 34 13 -- 46 -- 2
1746 3233332  in -- in in in 14 24 35 36 -- 55 56 173
1747 2323322  in in in in in 12 24 13 24 45 45 66 14
1748 3221233  in in in in in 12 -- 13 24 14 55 36 16
1749 2233233  in in in in in 12 13 11 14 14 35 47 136
1750 3132333  in in in in in 13 24 11 33 24 56 46 16
1751 22311332 in in in in -- 12 56 12 -- 13 67 58 15
1752 33222333 in -- in -- in 13 11 45 55 -- 36 58 48
1753 3212332  -- in in in in 14 46 11 35 23 46 67 66
1754 2122322  in in in in in 14 14 13 56 23 -- 57 30
1755 322323   in in in -- in 13 35 12 45 55 46 -- 28
1756 3112121  -- in in -- in 13 13 24 24 -- 55 46 5
1757 33320333 in -- in -- in 13 34 -- 44 -- 46 68 24
1758 2212222  in in in in -- 12 -- 12 -- 22 55 57 170
1759 22322213 in in in -- in 13 12 22 47 14 35 66 217
1760 30121222 -- in in -- in 14 33 12 47 12 47 78 11
1761 232103   in in -- in in 14 14 34 25 -- -- -- 140
1762 3032322  in -- in -- -- 13 12 33 57 -- 35 46 309
1763 222022   in -- -- in in 13 13 56 24 -- -- 56 36
1764 32302321 in in in in in 13 56 11 56 34 -- 68 54
1765 223212   -- -- in in in 23 -- 14 14 22 35 55 14
1766 32232212 -- in in in in 13 13 14 25 12 56 68 354
1767 3322333  in in -- in in 11 45 66 56 -- 67 67 44
1768 323323   in -- in in in 13 12 36 45 36 46 -- 52
1769 322222   in in -- in -- 22 13 12 56 -- -- 11 36
1770 1233322  in in in in in 13 24 14 34 35 55 57 28
1771 22232323 in in in in -- 14 44 13 68 24 46 78 16
1772 3112223  in in -- in in 12 24 67 57 -- -- -- 173
1773 12232222 in in in in in 11 14 22 46 35 68 58 70
1774 12022122 in -- in in -- 13 22 46 78 -- 14 66 22
1775 133232   -- in in in in 22 22 46 13 -- 45 55 7
1776 223231   in in in in in 13 13 14 13 45 55 -- 74
1777 22213223 in in in in in 14 23 12 55 14 47 47 8
1778 1123033  in -- in in in 11 14 46 14 67 -- -- 188
1779 1233222  -- in in -- in 14 -- -- 46 13 45 36 153
1780 231211   -- in in in in 12 44 13 24 13 -- 46 1
1781 3323122  in in in -- -- 12 11 -- 14 -- 44 56 222
1782 3213121  in in -- -- in 33 47 66 46 -- -- 14 8
1783 2222323  in in in in in 46 -- 14 47 45 -- 77 113
1784 32221232 in in in in -- 11 45 12 67 -- 78 -- 86
1785 32210331 in in in in in 12 67 12 68 14 -- -- 49
1786 2123221  in in in -- -- 13 34 12 46 -- 25 66 18
1787 2221221  in in -- in -- 13 36 14 56 -- -- 57 18
1788 3123332  in in in in in 14 14 14 46 24 55 46 28
1789 2223221  in -- in in -- 13 24 36 47 -- 44 56 48
1790 312222   in in in -- in 13 -- -- 35 -- 45 36 4
1791 1233333  in in in in in 13 13 24 35 46 55 67 200
1792 222222   in -- -- -- in 12 24 36 34 -- 25 33 50
1793 32222212 in in in in in 14 13 12 34 -- 35 67 300
1794 31232322 in in in in in 12 35 14 24 25 67 68 56
1795 3223231  in in in -- in 12 13 25 46 24 45 47 17
1796 113233   in in -- -- in 24 12 -- 46 -- 55 24 8
1797 3332023  in in in in in 12 -- 14 14 12 46 67 16
1798 22211321 -- in in in in 35 56 13 66 24 57 -- 105
1799 3323333  in in in in in 12 25 14 44 24 45 57 112
1800 30232331 in in in in in 14 34 36 35 47 47 47 24
1801 22222332 in -- in -- in 33 34 -- 47 -- 58 67 18
1802 112332   in in in -- in 14 46 24 25 23 -- 56 10
1803 2223321  in in in in in 13 24 13 46 44 56 47 8
1804 22312232 in in in -- -- 23 46 13 68 13 68 68 12
1805 33112121 in in in -- in 14 -- -- 44 -- 56 78 13
1806 23211332 -- -- in in -- 47 13 14 44 22 67 68 44
1807 33233023 in in in -- in 24 13 13 46 14 57 57 16
1808 212232   in -- in -- -- 13 25 -- 25 12 35 56 18
1809 23313321 in in in in -- 24 44 22 58 35 66 78 8
1810 33123322 in in in in in 14 35 12 47 13 67 67 21
1811 32223233 in -- in in -- 13 13 78 -- -- 46 78 336
1812 221232   in in -- -- -- 13 14 12 55 -- 45 12 12
1813 323123   -- in in in -- 13 22 14 -- 14 13 35 64
1814 3232222  in in in in -- 13 24 12 47 36 45 56 39
1815 23223121 in in -- -- in 13 47 -- 77 -- 78 13 342
1816 1132312  -- in in in in 12 36 22 56 13 -- 47 176
1817 1223231  in in in in in 23 23 33 35 36 57 -- 39
1818 32121223 in in in in -- 36 -- 14 46 14 56 58 107
1819 2233211  in -- in in -- 13 14 23 57 -- 35 34 144
1820 21131321 in in in in in 12 -- 13 14 57 58 67 123
1821 2222122  in in in -- in 14 12 -- 24 44 55 36 7
1822 2232203  in -- -- in -- 14 12 36 46 -- 13 12 204
1823 123232   in in in -- -- 12 13 -- 46 -- 46 35 36
1824 12223333 in in in in in 25 36 13 46 12 58 58 16
1825 22321323 in in in -- in 14 14 36 36 12 57 67 272
1826 123133   -- in in in in 14 -- 24 12 -- 13 45 177
1827 22133323 in in in in in 13 46 13 58 12 36 57 16
1828 3232332  in in in -- -- 12 24 13 56 -- 57 46 196
1829 3332332  in in in in -- 13 13 13 47 23 45 36 163
1830 32230312 in in in in -- 11 13 11 68 -- 24 68 400
1831 3323232  in in in in in 12 24 12 24 24 25 46 14
1832 33222132 in in in in in 13 14 13 14 55 66 57 14
1833 32232213 in in in in -- 12 33 14 58 22 45 77 8
1834 21123123 -- in in in in 11 -- 14 24 33 47 58 84
1835 32323303 in in in in in 13 14 12 13 45 35 66 350
1836 22232321 in in in in in 11 35 11 24 35 58 67 16
1837 33211123 in in -- -- -- 22 13 57 58 -- 46 35 8
1838 2232302  in -- in -- in 13 13 -- 33 -- 36 46 54
1839 3313022  in -- -- in -- 14 12 25 66 -- 47 14 198
1840 1022233  in -- in in -- 12 13 57 -- -- 35 57 108
1841 21311322 in -- in in in 36 34 67 68 78 -- -- 25
1842 3332013  in -- -- -- in 11 13 67 34 -- 25 11 152
1843 322322   in in in in in 13 -- 13 23 -- 14 36 72
1844 3333222  in -- in in in 13 23 46 56 -- 57 -- 80
1845 22202233 in in in -- -- 33 35 13 57 11 -- 78 53
1846 3231222  in -- in in in -- 13 23 13 24 45 12 497
1847 3211233  -- -- in in in 12 12 23 11 34 35 47 16
1848 1132232  in -- in -- -- 12 24 57 -- 22 57 57 45
1849 1223323  in in in in -- 12 35 12 66 34 12 -- 192
1850 313322   in -- in -- -- 12 14 34 55 -- 33 25 14
1851 30223232 in in in in in 12 14 13 55 57 67 77 14
1852 2021322  in in in in -- 11 47 35 -- -- 55 57 22
1853 2230322  in -- in in -- 12 12 25 66 56 13 -- 314
1854 12333132 in in in in -- 13 47 23 -- 34 68 78 45
1855 13332222 in -- in -- in 14 -- -- 56 34 57 78 96
1856 203322   in in in -- -- 13 -- -- 35 14 35 55 450
1857 23232232 in -- -- in in 11 36 78 68 -- -- 78 134
1858 1233333  in in in in in 14 23 13 34 35 25 47 200
1859 2123322  -- in in -- in 22 35 46 45 13 55 66 154
1860 223332   in in in in in 14 24 11 36 -- 45 46 47
1861 13011223 in in in in in 13 -- 68 46 -- 67 68 4
1862 222212   in in in -- -- 13 -- -- 34 12 34 36 36
1863 3222322  in in in -- -- 13 13 -- 57 -- 56 57 399
1864 31333023 in in in in in 12 14 14 24 36 25 47 72
1865 212223   in in in in in 24 14 11 46 55 36 -- 1
1866 332333   in -- in -- in 12 13 -- 24 -- 34 36 18
1867 2323232  in in in in -- 13 33 14 25 -- 35 56 216
1868 2122231  in -- -- in -- 24 25 25 46 -- 56 47 23
1869 22232303 in in in in in 12 23 13 44 35 55 56 52
1870 33212231 in in in in in 13 46 13 47 58 88 -- 63
1871 3032323  in -- in in -- 13 12 14 66 56 -- 57 22
1872 2323123  in in in -- -- 13 13 11 44 -- 44 47 28
1873 3222133  in in in -- -- 14 12 -- 47 -- 44 56 346
1874 2110221  in in in -- in 11 13 -- 67 34 -- 57 3
1875 22330222 in -- in -- -- 25 13 35 66 13 14 67 14
1876 222113   in in in in in 12 23 13 44 36 -- -- 11
1877 23122232 in in in in in 36 -- 12 47 13 68 77 51
1878 22222133 in in in in -- 13 25 14 68 14 47 58 90
1879 301322   in in in in in 12 -- 13 56 45 -- 46 9
1880 22202112 in in in in -- 13 -- 13 55 22 55 68 11
1881 32231211 in in in -- in 14 -- -- 14 -- 34 68 52
1882 222033   in in in in -- 14 14 14 56 36 56 -- 2
1883 31213122 in in in in in 13 -- 12 14 55 46 58 77
1884 2130223  in in -- in -- 14 14 13 35 -- -- 24 190
1885 22233322 in -- in -- in 34 -- -- 57 25 67 78 52
1886 22232212 in in in in in 13 12 13 35 35 56 68 14
1887 3222121  in -- in -- in 12 13 36 45 14 67 -- 36
1888 1231233  in in in in in 13 47 13 57 24 -- 57 29
1889 2123233  in in in in -- 12 23 12 47 44 34 56 18
1890 3320332  in -- in -- in 12 14 -- 34 -- 56 56 32
1891 3210122  in -- -- -- in 14 11 57 57 -- 67 11 10
1892 33222222 in in in in in 11 -- 13 55 12 67 57 426
1893 2230312  in in in in -- 13 -- 13 56 13 35 35 194
1894 223322   in in in in in 13 25 13 35 14 -- 56 116
1895 333232   -- in in in -- 13 36 13 -- 12 22 45 103
1896 3222222  in in in in in 11 34 13 46 23 -- 57 6
1897 322331   in in in in in 13 -- 13 34 -- 44 35 104
1898 33132232 in in in -- -- 13 55 12 78 22 -- 78 174
1899 2231311  in -- -- -- in 11 14 46 35 -- 66 34 228
1900 23122231 -- in in in in 14 78 12 35 13 47 58 257
1901 32221222 in -- in -- -- 12 14 34 58 13 35 58 132
1902 3211222  in in in -- in 12 -- -- 45 -- 47 47 4
1903 1233123  in in in -- in 12 12 23 13 35 46 56 15
1904 13131323 in in in -- in 14 35 14 24 35 46 68 60
1905 22332212 -- in in -- -- 66 78 13 14 35 12 55 132
1906 113031   in -- -- in -- 13 14 13 36 -- 35 13 3
1907 232302   in in -- -- -- 14 23 24 36 -- 36 14 32
1908 3103122  in in -- -- in 12 13 45 25 -- 57 44 66
1909 2321323  in -- in in -- 13 35 55 -- -- 25 67 120
1910 2233223  in in in in in 13 13 14 34 24 45 57 24
1911 2232222  in in in -- -- 13 14 13 47 14 55 47 130
1912 303322   in in in -- in 12 44 -- 35 12 -- 46 38
1913 23222303 -- in in -- in 24 35 58 44 -- 35 57 168
1914 3232332  in -- in -- in 14 13 -- 46 -- 35 36 114
1915 123333   in in in in in 35 24 11 55 22 -- -- 17
1916 33222223 in in in in in 14 13 12 34 45 67 57 48
1917 22233332 in in in -- in 13 44 12 36 12 66 67 225
1918 22301222 in in in -- -- 13 57 14 57 13 24 -- 150
1919 3302222  in in in -- -- 13 11 45 -- 44 46 47 11
1920 3233202  in in in in -- 12 13 13 35 23 57 -- 112
1921 12320221 in in -- -- in 14 14 68 66 -- -- 44 252
1922 3233322  in in in in -- 13 35 13 35 22 45 46 7
1923 2133131  -- -- in in in 11 13 13 35 33 44 57 40
1924 23230212 in in in in in 14 23 13 67 24 68 -- 77
1925 2223223  in -- in in -- 13 13 45 57 45 -- 57 16
1926 122223   in in in -- -- 14 23 -- 24 14 46 56 15
1927 13330223 in in in in -- 12 22 23 78 35 13 68 4
1928 3223223  -- in in in in 44 55 14 56 13 47 -- 15
1929 20232323 in in -- in -- 14 46 36 68 -- -- 55 114
1930 2323322  in in in -- in 12 47 24 45 13 47 -- 108
1931 322221   in in -- -- in 24 34 -- 34 -- 25 13 16
1932 3223231  in in in in in 12 33 13 35 55 56 -- 156
1933 22333212 in in -- -- -- 14 44 44 47 -- 78 45 42
1934 2202132  -- -- in in in 67 -- 13 11 25 55 67 10
1935 222212   in in in in in 13 -- 13 45 13 -- 46 117
1936 2322221  -- -- in in in 34 13 47 34 -- 45 47 210
1937 32222232 in in -- in in 55 -- 35 68 -- 67 58 95
1938 2232322  in -- in -- in 12 -- -- 46 13 55 56 119
1939 32322202 in in in -- -- 12 22 13 68 11 44 45 124
1940 13032131 in in in in -- 12 46 77 -- -- 58 57 33
1941 2233032  in in in in in 13 22 13 34 -- 34 47 79
1942 31133232 in in in in in 12 33 12 47 55 58 47 164
1943 3122133  in in in -- -- 12 13 -- 34 -- 57 57 140
1944 221222   in in in -- in 14 24 12 56 46 -- -- 12
1945 32322122 in in in in in 12 13 13 13 45 46 47 49
1946 32333131 in in in -- in 14 -- -- 45 -- 56 68 136
1947 321303   in in -- in in 12 34 12 35 -- -- -- 184
1948 23023221 -- in in -- in 24 -- -- 56 44 58 78 12
1949 2221233  in in in in -- 13 12 13 45 46 -- 67 53
1950 22331232 in in in -- in 11 -- -- 34 -- 67 67 136
1951 123303   -- in in -- in 13 13 34 24 -- 34 14 42
1952 23231233 in in in in in 13 23 13 57 46 56 68 16
1953 210132   -- in in in -- 14 56 24 13 -- 11 46 12
1954 21233222 in -- in -- in 11 13 46 23 57 57 68 14
1955 222332   in in in -- -- 14 34 14 -- -- 24 46 111
1956 322333   -- in in in in 14 36 11 35 24 36 46 19
1957 32230322 in in in in -- 13 14 13 68 23 47 68 7
1958 22033332 in in in in -- 12 46 12 68 14 46 77 50
1959 2333333  in in in in in 14 12 11 35 45 56 66 356
1960 23232231 in -- in in -- 11 45 68 -- -- 68 68 18
1961 32132311 in -- in -- in 11 14 35 68 58 68 -- 15
1962 322333   in -- in in in 23 13 14 35 -- 66 -- 18
1963 113232   in in -- -- -- 13 34 34 36 -- 35 13 8
1964 33332222 in in in -- in 12 57 45 78 -- 68 -- 4
1965 22303233 in in in in in 12 66 12 58 14 68 -- 6
1966 23232132 in in in in in 14 14 11 44 25 66 77 73
1967 21131222 in -- in in in 24 24 66 66 78 -- -- 25
1968 12222303 -- in in in in 13 25 13 24 14 46 58 126
1969 233233   -- in in in in 13 46 22 13 14 36 45 15
1970 3132231  in -- -- in -- 14 14 45 67 -- 56 24 300
1971 122122   in in in -- in 12 14 24 35 55 66 -- 3
1972 33222222 in in in in in 12 23 13 36 34 58 57 35
1973 13221123 in in in in in 13 13 23 47 -- 66 67 15
1974 2322131  in -- in in in -- 12 14 12 23 35 56 57
1975 333233   in in in -- -- 13 12 25 45 14 24 46 6
1976 2223233  in in in in in 13 13 14 45 35 36 36 16
1977 3211233  -- in in in in 13 -- 12 23 25 47 36 32
1978 133312   in in in -- -- 13 23 -- -- 14 13 24 333
1979 20122332 in -- in in -- 13 35 35 68 46 -- 78 86
1980 2321231  in -- in -- -- 13 14 47 -- 12 57 46 464
1981 3333023  -- in in in in 24 35 14 23 13 45 66 15
1982 1232322  in in in -- in 13 22 13 25 34 46 66 112
1983 33332221 -- in in -- in 13 44 11 55 12 46 47 195
1984 312232   in in in in in 13 -- 46 33 -- 45 56 16
1985 310322   in in in -- -- 11 -- -- 46 24 46 46 11
1986 13122323 in -- in in in 13 13 55 35 -- 46 58 90
1987 2222312  in -- in in -- 12 11 14 46 -- 45 47 36
1988 323203   in in in -- -- 13 23 14 -- -- 13 36 78
1989 3123332  in in in in in 14 13 14 24 46 56 46 28
1990 322322   in -- in in in 13 13 14 24 35 46 -- 8
1991 322221   in in -- -- in 22 12 -- 55 -- 34 24 20
1992 232222   in -- in in -- 13 11 33 46 34 56 -- 2
1993 2331323  in in in in -- 12 24 13 36 13 -- 67 163
1994 321322   in in in in in 14 -- 12 36 33 -- 46 132
1995 2232223  in -- in -- in 36 34 67 45 12 -- 57 128
1996 1221132  -- -- in in in 66 -- 13 24 22 47 47 2
1997 12122131 in in -- in in 57 -- 58 68 -- 58 36 11
1998 212312   -- in in in -- 24 35 33 23 -- 12 45 242
1999 33233202 in -- in -- -- 12 22 47 47 11 44 45 48
