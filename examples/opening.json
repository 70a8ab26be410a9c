{
  "plates": [
    {"pattern": "jade", "diameter": 250, "impacts": [[-35, -25]]},
    {"pattern": "talavera", "diameter": 230, "impacts": [[30, 40]]},
    {"pattern": "imari", "diameter": 260, "impacts": [[-50, 30], [60, -45]]},
    {"pattern": "delft", "diameter": 230, "impacts": [[10, -15]]},
    {"pattern": "iznik", "diameter": 240, "impacts": [[55, 20]]}
  ],
  "outline": "M147 166 Q146 157 152 147 C161 132 171 128 181 121 C199 108 216 96 234 86 C251 77 267 67 286 65 C304 62 324 69 343 71 C365 73 388 78 411 81 C441 85 472 93 500 110 C531 129 555 159 571 190 C587 222 595 257 600 287 C605 318 608 345 613 366 C619 388 627 404 637 415 C646 425 655 428 663 428 C672 428 682 425 692 414 C703 403 713 387 720 367 C727 347 732 322 738 293 C744 264 752 230 770 196 C788 161 817 127 859 107 C901 88 953 88 994 106 C1035 125 1064 156 1083 190 C1102 224 1110 258 1116 287 C1122 316 1126 339 1134 357 C1142 374 1152 386 1163 392 C1174 397 1186 398 1200 391 C1214 385 1227 371 1238 351 C1249 331 1258 304 1272 275 C1286 245 1306 215 1338 193 C1370 171 1414 164 1450 175 C1485 187 1510 209 1531 227 C1552 244 1572 259 1594 265 C1616 272 1640 269 1659 256 C1678 242 1693 218 1694 191 C1695 180 1693 168 1689 158 L1693 156 C1699 166 1703 178 1706 190 C1711 220 1702 253 1679 278 C1657 302 1620 314 1586 309 C1552 305 1522 288 1498 273 C1473 257 1452 243 1432 240 C1413 237 1397 242 1383 254 C1369 266 1358 285 1350 308 C1341 331 1335 359 1321 390 C1308 421 1285 454 1250 476 C1215 498 1166 505 1124 489 C1082 474 1052 440 1035 407 C1017 373 1010 341 1003 314 C995 288 988 267 978 252 C968 237 955 226 944 222 C933 219 924 220 915 225 C905 230 895 241 887 257 C879 273 874 294 868 321 C862 347 857 378 845 411 C833 445 814 480 784 508 C754 537 708 559 660 558 C612 556 567 529 540 496 C513 463 500 425 494 391 C488 357 488 327 486 301 C484 276 480 255 472 236 C465 218 455 204 443 193 C432 184 418 177 401 176 C388 176 374 183 359 190 C346 196 333 209 317 214 C301 218 281 217 262 215 C241 214 219 210 197 205 C185 202 173 202 160 191 Q150 184 149 174 Q122 185 97 183 Q78 191 58 211 Q68 190 85 180 Q66 177 49 161 Q74 173 95 175 Q121 176 147 166Z M217 136 Q224 106 259 110 Q250 140 217 136Z M232 116 Q245 119 244 130 Q232 127 232 116Z M225 179 Q241 205 273 189 Q255 164 225 179Z M245 193 Q256 186 251 175 Q242 182 245 193Z",
  "film": {
    "seconds": {"break": 3, "scatter": 1.5, "settle": 3.5, "hold": 2},
    "close_up": 1.9,
    "frame": [1920, 1080],
    "colors": {"wall": "#1d2f3f", "shelf": "#3b2f26", "grout": "#0b1016"},
    "title": {
      "path": "M489 770v-120h24l32 62 32-62h24v120h-22v-78l-26 50h-16l-26-50v78z M645 710a60 62 0 0 1 120 0a60 62 0 0 1-120 0z M668 710a37 40 0 0 0 74 0a37 40 0 0 0-74 0z M889 662l-12 17q-12-9-24-9-18 0-18 13 0 10 20 16 38 11 38 37 0 36-42 36-26 0-42-16l13-18q14 12 29 12 19 0 19-13 0-10-20-16-38-11-38-37 0-36 41-36 21 0 36 14z M937 770l45-120h24l45 120h-24l-9-26h-48l-9 26z M977 724h34l-17-46z M1095 650h22v120h-22z M1265 664l-15 17a40 40 0 1 0 0 58l15 17a62 62 0 1 1 0-92z",
      "color": "#f4b728"
    }
  }
}
