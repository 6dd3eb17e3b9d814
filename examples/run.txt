300153:127 322136:221 522621:650 523623:263 978576:128 1009226:171
300152:219 322135:378 522621:831 523624:287 524627:61 621693:83 677687:253 678690:81 741412:123
300153:299 322135:515 522620:1264 523625:450 524627:67 638388:70 640285:86 677687:312 678691:157
300152:463 301157:72 322134:901 476652:125 522621:1380 523623:474 524628:82 649298:155 677687:477 678690:221
300153:805 301155:144 322135:1425 522621:1915 523624:713 524626:138 597221:85 677687:779 678690:340 679692:68 980847:66
300153:936 301156:118 322136:1674 522621:2299 523625:868 524626:150 677687:1114 678690:483 679694:99 760357:161 799861:100 968599:63
252757:156 300152:1313 301156:178 322134:2287 522621:3349 523624:1271 524627:221 677688:1779 678691:790 679693:193 836531:71 968597:68 1027310:82
198589:101 300153:2332 301154:395 322135:3920 475898:79 522620:4696 523624:1813 524627:321 677688:2514 678690:1181 679692:272 836529:74 968597:81
300153:3324 301157:489 322135:5519 522621:5273 523625:1888 524627:395 677687:3841 678690:1702 679693:403 803986:63 824744:176 836531:134 837533:72 968597:72
127165:62 300152:4304 301156:696 322134:7326 522621:7338 523624:2712 524627:467 677688:4981 678690:2241 679694:470 706538:60 836533:130 837534:66 968599:116 969602:87
300153:5723 301156:908 302159:82 322135:9224 360990:199 522621:9993 523624:3563 524627:695 677687:6732 678690:2994 679693:716 752769:100 836531:157 837535:90 968598:133 969599:102
103407:71 300152:8434 301155:1330 302160:100 322134:14387 522621:13520 523624:5025 524628:944 665782:110 677688:9414 678690:4109 679693:960 836531:226 837533:138 934255:83 968598:239 969600:145 970602:61
103407:86 300154:10352 301156:1640 302159:119 322135:17405 522622:14046 523624:5096 524628:891 631946:100 677687:12530 678690:5559 679693:1230 685465:101 836532:233 837534:143 968598:215 969600:184 970605:68 976690:63 990580:76
103406:123 300153:15697 301156:2556 302158:190 322135:27120 522621:20447 523624:7468 524627:1409 663483:99 677687:17354 678690:7843 679693:1681 685465:95 771003:150 782206:60 836532:262 837533:139 838537:64 968599:335 969602:284 970605:91 990580:100
103407:128 190970:66 300153:18849 301157:3029 302159:237 322135:32138 442493:74 464474:63 522621:26599 523624:10025 524627:1853 663484:109 677687:25225 678690:11073 679693:2546 685467:155 715553:136 836530:388 837533:219 838533:74 968598:450 969602:301 970602:92 990579:142
103407:166 300153:21483 301155:3279 302160:290 322135:35868 442494:71 464474:82 522621:31474 522776:75 523624:11478 524627:2159 663484:115 664489:70 677687:30103 678690:13320 679693:3019 685465:140 771960:146 836531:385 837535:288 838537:95 968598:450 969601:348 970602:88 990579:147
103407:214 215527:61 243339:63 300153:34476 301156:5442 302159:442 322135:58110 442491:125 464475:116 522621:38995 523625:14460 524628:2585 547022:77 547126:105 663483:137 664488:77 677687:42246 678689:18866 679692:4173 685467:194 836531:576 837534:369 838538:111 968598:631 969601:466 970603:158 990580:197
103406:178 138752:76 215527:68 300153:42588 301156:6763 302160:521 322134:71284 442494:112 464475:116 522621:49043 523624:18019 524627:3436 663483:184 664487:102 677687:48708 678690:21653 679694:4797 685467:237 719259:89 836532:641 837534:393 838537:145 968598:719 969601:497 970603:159 990581:250
103406:222 160971:71 215527:70 300153:44990 301156:7212 302159:635 322135:76778 442494:158 464476:176 522621:59563 523624:21985 524627:3973 663483:264 664487:135 677687:72447 678690:32365 679692:7204 685467:335 836531:816 837534:558 838537:181 897340:85 968598:1014 969600:786 970605:281 990580:330
103406:268 215526:124 230787:77 300153:61457 301156:9806 302159:723 322135:104454 442494:202 443496:80 464476:209 522621:70298 523623:25863 524627:4916 547020:98 641369:73 663483:285 664486:151 677687:80724 678690:35926 679693:8023 685466:410 836531:881 837534:560 838538:170 968598:1173 969601:839 970603:289 990581:378
103406:430 134314:84 147634:76 215525:130 300153:80287 301157:12721 302159:974 322135:135508 442493:231 443495:60 464476:230 522620:77320 523623:28789 524627:5189 547022:89 663483:371 664486:184 677687:106633 678690:47251 679693:10638 685466:445 836530:995 837534:699 838537:206 968598:1408 969600:1010 970604:367 990580:428
103407:439 215529:137 300153:83611 301156:13230 302160:982 322135:139404 442493:281 443495:79 464474:293 522621:106129 523625:39192 524627:7281 547021:104 663484:360 664486:207 677687:124214 678690:55297 679693:12457 685466:505 728672:63 823024:67 836531:1205 837534:804 838537:269 968599:1700 969601:1279 970602:436 990580:558
103406:506 215527:201 300154:107333 301156:16836 302160:1349 322135:179732 442493:367 443496:102 464475:348 522621:108353 523624:40002 524627:7461 547023:156 548025:63 663484:670 664487:317 665490:75 677687:154436 678690:68651 679693:15290 685466:776 822046:94 836531:1520 837534:992 838536:346 967013:82 968598:2133 969601:1479 970605:529 990580:637
103405:602 124274:98 215527:211 300153:125709 301156:20152 302159:1558 322136:212888 442493:471 443496:106 464475:417 522621:149919 523624:55684 524627:10291 547021:215 548025:68 663484:650 664487:299 665489:67 677687:203811 678689:90675 679693:20315 685467:732 740340:70 836531:1861 837534:1215 838536:377 968598:2501 969600:1771 970603:610 990581:764
103406:694 215528:293 233405:62 300153:152071 301156:24008 302158:1965 322135:256442 409105:144 442493:423 443497:110 464474:402 522621:164285 523624:60001 524627:11299 547021:247 663484:715 664486:367 665489:110 677687:231018 678690:103264 679694:22925 685466:907 836531:2012 837534:1359 838537:430 968597:2702 969602:1930 970605:662 990579:883
103406:750 129150:111 215528:327 280973:101 300153:186260 301156:29573 302159:2211 322135:313338 442493:509 443499:120 464474:551 522621:220442 523624:81650 524627:15250 547021:238 548026:72 663485:834 664487:417 665491:107 677687:261048 678690:116352 679693:26063 685466:1150 836531:2311 837534:1505 838537:532 968597:3449 969601:2458 970604:868 990580:1123
103406:1112 104409:66 215525:310 300154:185646 301156:29692 302159:2337 322135:315033 442493:427 443498:124 464475:477 522620:247915 523623:91507 524627:16768 547022:283 548025:82 663485:1046 664487:539 665492:139 677687:252147 678690:112345 679692:25283 685466:1334 714497:75 782273:289 836530:2636 837534:1760 838537:557 968598:3851 969601:2742 970604:945 990580:1235
103406:1108 104409:68 215527:417 300153:221997 301155:35250 302159:2827 322135:374990 442493:588 443496:144 464474:587 522621:290310 523624:106716 524627:20194 547021:365 548025:120 663485:1155 664488:614 665491:139 677687:340756 678690:151860 679693:34016 683928:70 685465:1510 836530:3004 837534:2002 838537:650 968598:4702 969601:3439 970604:1288 990581:1505 999140:97
103405:1295 104408:77 215528:471 216531:68 300153:260721 301157:41263 302159:3193 322135:439841 442493:607 443496:131 446948:201 464476:556 522621:324724 523624:120130 524627:22279 547022:376 548024:111 663484:1232 664488:614 665489:168 677687:373348 678690:167448 679693:37405 685466:1642 720696:68 836532:3937 837534:2530 838537:835 968598:5097 969601:3649 970604:1275 990581:1666
103406:1686 104406:74 196812:90 215527:568 216531:65 300153:297352 301156:47276 302159:3812 322135:501720 442494:663 443497:133 464475:612 522621:400812 523624:148304 524626:27624 547022:471 548025:148 663484:1559 664488:818 665490:178 677687:438933 678690:196940 679693:43755 685467:2109 836532:4273 837535:2767 838537:968 848365:128 968598:5409 969602:3817 970604:1293 990580:1780
103406:1944 104409:97 215527:658 216531:60 260686:127 300153:310029 301156:49089 302159:3800 322135:521441 442493:656 443497:161 464475:568 522621:355336 523624:131775 524627:24508 547022:487 548027:143 663485:1741 664487:898 665488:235 677687:473111 678690:210983 679693:47114 685466:2292 836530:4518 837534:2867 838536:949 938649:89 968598:7733 969602:5457 970604:1834 990580:2477
103405:2025 104409:102 215528:663 216530:86 300153:331917 301156:52381 302159:4162 322136:559469 442492:735 443496:180 464476:635 522621:498158 523624:183702 524626:33614 547021:700 548025:220 614738:205 663483:2071 664487:1114 665490:294 677687:563889 678690:251855 679693:56321 685465:2708 698561:68 836531:6385 837534:4169 838538:1321 968598:8878 969602:6290 970604:2182 990581:2831
103405:2098 104410:125 215526:676 216529:85 274261:69 300153:339845 301156:54073 302159:4294 322135:577023 442493:567 443497:136 464475:531 522621:519296 523624:191151 524627:35157 547022:690 548026:223 663484:2099 664487:1092 665491:287 677687:505447 678690:226119 679693:50755 685466:2785 836531:5532 837534:3687 838536:1201 961339:126 968598:7928 969601:5293 970604:1926 990581:2488
103407:2401 104412:117 215526:693 216529:88 300153:359145 301155:56652 302159:4517 322135:604843 442493:601 443496:150 464475:547 522621:608335 523624:225285 524627:41579 547022:639 548023:204 663483:2375 664488:1204 665489:295 677687:548980 678690:245020 679693:54669 685467:3036 836531:6927 837534:4503 838537:1485 848857:156 887695:78 968598:8930 969601:6275 970604:2241 990580:2863
103406:2847 104408:158 215527:681 216531:119 300153:334123 301156:52998 302159:4171 322135:564888 442493:575 443496:155 464474:548 522621:623171 523624:229651 524627:42474 547022:817 548025:260 566087:110 663141:84 663485:2570 664488:1315 665490:335 677688:509831 678690:227456 679693:51182 685466:3307 836531:8045 837534:5243 838537:1769 968598:11102 969601:7837 970603:2708 990580:3595
103405:3542 104410:157 215526:777 216530:112 300153:381596 301156:60065 302159:4709 322135:644465 442493:555 443495:131 464477:470 522621:714070 523624:264125 524627:49177 547022:817 548025:284 641859:89 663484:2956 664488:1471 665490:393 677236:72 677687:553308 678690:246840 679693:55305 685466:3770 836531:8339 837534:5584 838537:1847 968598:12307 969601:8807 970604:3036 990581:3953
103405:3734 104408:204 215527:776 216530:106 300153:357671 301156:56290 302159:4498 322134:603126 442494:468 443496:130 464474:484 522621:832502 523624:306783 524627:57096 547022:1010 548025:316 549027:60 554824:140 663484:3154 664486:1617 665490:410 677687:671483 678690:299021 679693:66626 685465:4130 791047:85 836531:9797 837535:6418 838536:2053 968598:13872 969602:9868 970604:3501 990580:4493
96473:66 103407:4087 104409:214 215528:806 216529:131 300153:434574 301156:69365 302160:5457 322135:733846 442492:481 443496:111 464476:518 522621:964013 523624:356268 524627:65869 547021:1003 548026:317 587015:64 663484:4050 664487:1973 665490:491 677687:643854 678690:287661 679693:64580 685466:5203 836531:12792 837534:8416 838537:2610 968598:14865 969601:10589 970604:3751 990580:4884
103406:4275 104410:265 215528:898 216530:139 300153:399118 301157:63110 302159:4909 322135:674103 364517:107 442493:488 443496:155 464474:515 522621:1009293 523624:372521 524627:69383 547022:1086 548026:323 663484:4094 664487:2081 665490:549 677687:586116 678690:261710 679693:58403 685466:5357 836532:13201 837534:8385 838537:2673 968598:18084 969601:12596 970604:4509 981734:161 990580:5933
103405:5345 104409:287 210904:71 215526:816 216530:91 300153:384457 301155:60910 302159:4900 322135:648517 361893:79 442494:402 443497:131 464474:379 522621:1038632 523624:384715 524627:70880 547023:1033 548025:312 663484:3972 664486:1981 665490:522 677687:537575 678689:240001 679693:53559 685465:5040 836531:12082 837534:7783 838538:2569 968598:17860 969601:12592 970604:4530 990581:5852
103406:5238 104408:282 215526:780 216531:127 300153:395412 301156:62651 302159:4967 322135:667507 342486:62 442493:467 443496:119 464476:448 522621:1176968 523623:436236 524627:80496 547022:1069 548025:328 663484:5313 664488:2671 665490:738 677687:628914 678690:280168 679693:62361 685466:7098 734212:83 836530:14526 837534:9214 838537:3081 968597:20026 969602:14456 970604:4904 990580:6560
103405:5840 104409:314 215527:780 216528:111 300153:391348 301156:62151 302159:4876 322135:659035 442494:449 443496:109 464475:397 522621:1217084 523624:451582 524627:83318 547022:1085 548025:328 549029:64 577179:104 663484:5809 664487:3006 665489:726 677687:641581 678690:285085 679693:63531 685467:7511 695547:69 836531:16528 837534:10938 838537:3529 968598:21648 969601:15251 970604:5311 990581:7099
103405:6829 104411:347 173250:76 215528:732 216531:104 300153:360787 301156:57285 302159:4430 322135:607579 442493:364 443497:88 464475:344 522621:1370808 523624:506805 524627:93753 547021:1204 548025:376 549029:68 663484:5469 664487:2741 665490:698 677687:588250 678690:264039 679693:58630 685466:7167 687646:88 836531:17958 837535:11518 838536:3816 968598:22029 969601:15441 970603:5586 990581:7131
103406:7660 104409:388 215526:775 216528:110 250711:102 300153:345954 301156:54821 302159:4338 322135:584545 442493:326 443495:98 464475:300 522621:1411022 523624:521084 524627:96802 547022:1215 548025:358 663484:5072 664486:2560 665490:640 677687:618842 678690:276250 679693:61557 685467:6584 836531:18923 837534:12264 838537:4013 854063:75 968598:22280 969600:16170 970605:5598 990580:7239
103406:7683 104408:427 215527:742 216530:96 235252:65 300153:376724 301156:59372 302159:4857 322135:635598 406954:102 442493:279 443499:71 464476:311 522621:1428140 523624:527683 524627:98201 547022:1140 548025:373 663483:5752 664487:2953 665491:751 677687:565157 678690:252221 679693:56190 685466:7671 836531:20541 837534:13217 838537:4312 968598:26029 969601:18388 970604:6541 990580:8339
103406:7943 104409:431 215528:733 216532:107 300153:372473 301156:59125 302160:4684 322135:628367 421400:81 442492:307 443497:64 464475:317 522621:1518513 523624:560711 524627:103547 547021:1072 548026:340 663483:6508 664487:3231 665489:791 677687:547703 678690:244082 679693:54496 685466:8123 758949:64 836531:24428 837534:15874 838537:5102 968598:26922 969601:19419 970604:6793 990580:8667
103406:8323 104411:406 215527:577 216533:76 300153:291775 301156:46128 302160:3656 322135:492824 442493:256 453351:78 464474:248 522621:1599924 523625:592048 524627:109216 547022:1356 548026:433 549029:67 663484:5365 664487:2877 665490:713 677687:430300 678690:191782 679693:42620 685466:6807 735682:60 836531:21479 837534:13946 838537:4486 968598:26511 969601:18633 970604:6423 990580:8286
103406:9982 104409:553 215528:635 216531:94 300153:305617 301156:48033 302160:3760 322135:513492 442493:239 446809:73 464475:259 522621:1818985 523624:671387 524628:123985 547023:1247 548026:410 578271:68 663483:6529 664487:3242 665488:883 677687:533544 678690:237845 679693:53313 685466:8400 836531:27442 837534:17998 838537:5802 968598:25649 969601:18160 970604:6571 990580:8155
103406:9545 104409:476 215528:638 216531:112 227735:87 300153:301106 301156:47857 302159:3696 322135:507953 442494:195 464474:209 522621:1752543 523624:649531 524627:119824 547023:1210 548025:357 549031:61 571283:82 663484:6544 664487:3213 665490:821 677687:557997 678690:248848 679693:55299 685466:8310 836531:26024 837534:16941 838537:5489 968598:30321 969601:21265 970604:7530 990581:9715
103405:10433 104409:558 215528:600 216530:71 300153:282726 301156:44840 302159:3510 322135:479365 389608:127 442493:180 464474:164 514476:263 522621:1825663 523624:676743 524627:124430 547022:1188 548025:382 663484:7899 664487:3937 665491:1066 677687:427934 678690:192186 679693:42574 685466:10078 836531:29386 837535:19015 838537:6115 968597:30716 969601:21634 970604:7770 990580:9925
103406:10719 104410:574 215527:524 216532:81 300153:265341 301156:42194 302159:3294 322134:447575 386327:97 442492:138 464476:133 522621:1863598 523624:689135 524627:127640 547021:1240 548024:370 663484:6229 664486:3305 665490:803 677687:367355 678690:163653 679693:36637 685466:8307 836531:31450 837533:20239 838537:6658 915424:162 968598:25989 969601:18517 970604:6556 990580:8489
103406:12847 104409:725 215528:564 216528:81 300152:268138 301156:42275 302159:3359 322135:451283 442492:116 464475:125 522621:1943629 523624:719939 524627:132914 547022:1105 548025:345 549028:64 663484:5994 664487:3108 665489:780 677687:423790 678690:189696 679693:41742 685466:7973 701231:97 836531:35109 837534:22693 838537:7513 918786:103 968598:32610 969602:22865 970604:8048 990580:10429
103406:11924 104410:657 215527:485 300153:226532 301156:35778 302158:2850 322135:383351 442494:102 464475:110 522621:1734430 523624:640379 524627:118393 547022:1001 548025:333 663484:6653 664487:3463 665490:832 677687:344171 678690:153650 679693:34395 685466:8788 795073:73 836530:35971 837534:23389 838536:7694 968598:31800 969601:22800 970604:7987 979301:82 990580:10248
103406:12930 104409:674 215527:523 299488:85 300152:222089 301156:35356 302160:2743 322134:374051 442493:101 464475:88 522621:2087508 523623:772247 524627:142912 547022:1199 548025:378 571541:78 663483:6361 664487:3397 665490:794 677687:338445 678690:150661 679693:33440 685467:8500 836531:37517 837534:24258 838537:7990 968598:30963 969601:21963 970604:7658 990579:10407
103406:14169 104410:725 215527:384 216530:63 300153:199812 301156:31715 302159:2486 322135:336906 442492:89 450799:73 464475:80 522621:1905718 523624:704277 524627:130153 547021:958 548025:272 663484:6273 664487:3301 665490:818 677687:296572 678690:131733 679694:29771 685466:8467 836531:34463 837534:22347 838537:7161 968598:31842 969601:22906 970603:7993 971705:130 990580:10491
103406:12504 104409:677 161433:90 215528:382 216533:75 300153:202265 301156:32126 302158:2505 322135:340699 442493:76 464474:69 522621:1784965 523624:659104 524627:121716 547022:999 548025:319 549027:65 602784:205 663484:7034 664487:3626 665489:916 677687:282447 678690:125677 679693:27845 685466:9210 836531:38190 837534:24745 838537:8081 968598:29362 969602:20562 970604:7191 990580:9499
103406:14220 104409:765 215527:388 300153:182396 301156:28866 302159:2234 322135:307499 522621:1828231 523624:674342 524627:124128 547022:946 548025:334 663484:6591 664488:3322 665490:841 677687:262178 678690:117833 679692:25894 685466:8677 818734:80 836531:38226 837533:24821 838537:8234 968598:31405 969601:21909 970604:7755 972761:62 990579:10275
103406:13118 104409:691 198965:109 215526:296 300153:168472 301156:26570 302160:2097 322135:285244 522622:1977578 523625:729561 524627:134922 547021:1014 548027:301 652564:132 663484:6104 664487:2935 665490:765 677687:234579 678690:104308 679693:23162 685466:7809 836531:37124 837534:24360 838537:7966 968598:29202 969601:20849 970604:7514 990580:9658
103406:15361 104409:785 215527:261 300153:152935 301156:24371 302159:1931 322135:257540 520446:150 522621:1743818 523624:644677 524627:119027 547022:1034 548024:324 663484:6288 664487:3232 665491:868 677687:225545 678690:100829 679693:22477 685466:8488 825149:79 836531:43955 837534:28315 838536:9418 968598:29206 969601:21029 970605:7505 990580:9321
83004:122 103406:13334 104409:705 215527:280 300153:115778 301156:18159 302159:1452 322135:196424 522621:1735110 523624:641587 524627:118667 547022:849 548025:283 646892:98 663484:6228 664488:3242 665489:833 677687:210839 678689:94257 679693:21221 685465:8242 836531:40440 837534:26208 838537:8719 968599:32152 969601:22755 970603:8034 990580:10466
103406:15060 104409:747 215528:231 300153:115414 301156:18170 302158:1419 322135:194716 467746:63 522621:1652627 523624:609435 524627:112386 547022:875 548025:274 663484:6598 664487:3399 665490:857 677687:175576 678690:78268 679693:17360 685466:8573 695613:131 836530:43376 837534:28046 838537:9061 968598:32478 969601:22806 970604:8006 990580:10449
103406:13031 104409:693 215528:264 300153:106441 301156:16853 302159:1345 322135:179247 522621:1703043 523624:629434 524627:116007 547021:858 548026:273 590048:85 663484:6515 664487:3334 665490:778 677687:156045 678690:69438 679694:15838 685466:8343 836531:43714 837534:28533 838537:9189 870986:193 968598:28252 969601:20172 970604:6912 990580:9164
103405:12812 104408:669 215527:222 300153:90464 301156:14434 302159:1165 322136:153280 522621:1793072 523625:660601 524627:122748 542096:89 547023:859 548024:274 568362:125 663484:5468 664487:2658 665491:669 677688:129536 678690:57721 679693:12782 685466:7075 836531:42799 837533:27805 838537:9271 968598:26526 969601:18791 970603:6636 990581:8680
103405:14652 104409:753 215526:175 238866:137 300153:80382 301156:12651 302160:976 322134:136092 522621:1533143 523623:565940 524628:104201 547022:689 548024:213 663484:5143 664487:2455 665490:642 677687:128581 678690:57542 679693:13037 685466:6415 836531:41361 837534:26807 838537:8576 868405:164 968598:30903 969601:21552 970604:7744 990580:10134
103406:14482 104409:718 215528:173 300153:66445 301157:10327 302159:827 322135:111433 522621:1645858 523624:609356 524315:78 524628:112530 547022:650 548026:188 663484:5645 664487:2999 665489:725 677687:104559 678690:46827 679693:10503 685465:7415 836531:43107 837534:28032 838536:8913 968598:27767 969601:19991 970604:6962 988595:147 990580:8972
103406:15398 104408:785 215528:117 298783:91 300154:62824 301156:9762 301255:82 302160:793 322135:105991 522621:1783019 523624:658861 524627:121113 547022:720 548024:235 663484:5851 664487:2986 665491:713 677687:98139 678690:43476 679693:9570 685466:7582 836532:40884 837534:26843 838537:8688 968598:28676 969601:20097 970604:7134 990580:9431
103407:12398 104409:650 215527:126 300153:47619 301156:7584 302157:565 322135:80238 522621:1523732 523624:562031 524627:104232 547023:606 548026:195 622717:198 663484:4738 664488:2455 665491:641 677687:74825 678690:33304 679694:7517 685466:6454 836531:43485 837534:27695 838537:9048 840970:131 968598:24194 969601:17062 970604:6145 990580:8025
103406:13605 104408:737 215526:96 219131:61 300153:47840 301157:7580 302159:578 322135:80003 486136:68 522622:1458210 523624:538067 524627:100183 547022:484 548026:143 663484:4305 664487:2052 665489:528 677688:64487 678690:29044 679693:6422 685466:5425 836531:41123 837534:26758 838537:8747 968598:25313 969601:18253 970604:6352 990580:8271
103406:13279 104409:720 215526:112 300154:44791 301156:7008 302158:564 322135:75363 522621:1423095 523624:527711 524627:97436 547022:471 548025:161 663484:4170 664487:2019 665490:539 677687:58084 678690:25878 679694:5757 685466:5520 697805:174 836531:42517 837534:27674 838537:8870 968598:22818 969600:16070 970604:5656 985509:303 990580:7293
103406:12889 104409:723 215526:84 220141:137 300153:33120 301156:5424 302159:390 322135:56036 522620:1457369 523624:538917 524626:99692 547022:444 548024:167 628780:100 663484:4812 664487:2402 665490:588 677687:48747 678690:21876 679693:4789 685466:6142 836531:40501 837534:26317 838537:8597 968598:22072 969601:15648 970604:5484 990581:7136
103405:14612 104410:734 215528:65 300153:31219 301157:4917 302159:399 322135:52281 492001:115 522621:1271606 523624:469627 524627:87003 547022:422 548025:140 663484:4603 664488:2380 665491:620 677687:41719 678690:18872 679694:4178 685466:5901 836532:40584 837534:26641 838537:8497 968598:20641 969601:14464 970604:5178 990580:6752 1013002:80
103407:13824 104410:713 215525:67 300153:24960 301156:4050 302159:292 322135:42583 417912:90 522622:1375307 523624:508233 524627:94304 547021:440 548024:135 663484:4111 664486:2103 665490:552 677687:35437 678690:15771 679694:3475 685466:5369 730967:64 836532:43383 837534:28302 838537:9094 968598:23786 969601:16665 970604:5825 990580:7557
103406:12467 104409:647 300153:22697 301156:3626 302157:265 322135:38750 522622:1064454 523624:393730 524627:73060 547021:316 548025:117 653713:62 663484:3728 664486:1882 665491:521 677687:28675 678689:12798 679693:2843 685466:4970 836531:37658 837534:24596 838537:7915 883815:98 968598:18681 969601:13159 970604:4623 990580:6103
103406:12531 104409:643 300153:18118 301156:2909 302159:231 322135:30258 474551:129 522621:1012088 523624:374721 524627:69339 547022:347 548024:94 663483:3117 664487:1554 665491:398 677688:25086 678690:11107 679693:2508 685466:4032 836531:36355 837534:23871 838538:7841 968598:17773 969601:12499 970604:4426 990580:5857 1004434:166
103407:13265 104409:702 300154:16469 301156:2549 302158:178 322134:27731 355507:119 522620:1197739 523624:443492 524627:81897 547021:321 548027:93 663484:4084 664487:1953 665491:491 677687:21940 678690:9731 679693:2196 685465:5239 719679:92 836531:38389 837533:25090 838537:8093 968598:18707 969601:13356 970604:4629 990580:6177
103406:12664 104409:682 280979:98 300152:13803 301156:2162 302159:158 322135:23293 391464:66 522621:1027771 523624:380137 524627:69738 547022:276 548023:105 663484:3422 664487:1669 665490:406 677687:16669 678690:7496 679693:1733 685466:4324 836530:37184 837534:23782 838537:7844 968598:19985 969601:14137 970604:4947 990580:6218
87888:62 103405:11963 104409:602 300153:9730 301156:1546 302159:117 322135:16451 522621:995514 523624:367206 524628:67952 547022:213 548025:75 663484:3211 664486:1642 665490:389 677687:13518 678689:6050 679692:1315 685466:4302 836531:35410 837534:23069 838536:7557 968598:17700 969601:12293 970604:4274 976665:104 990580:5720
103407:12065 104408:593 300153:9193 301155:1502 302162:118 322135:15577 382102:66 522621:876450 523624:323073 524627:59888 547022:240 548024:88 663483:2944 664488:1482 665489:326 677688:12512 678690:5502 679692:1256 685466:3685 836531:30707 837534:19982 838537:6595 962023:94 968598:16172 969601:11327 970604:3994 990580:5220
103407:10337 104409:577 257251:104 280877:68 300154:7340 301157:1148 302160:102 322136:12423 522621:824160 523624:304939 524628:56412 547020:191 663484:2493 664486:1248 665490:322 677688:10198 678691:4641 679693:1063 685466:3269 836531:36775 837535:23808 838536:7783 968598:13966 969602:9819 970603:3479 990580:4453
103406:9826 104409:521 300153:6416 301156:1048 302160:89 322136:11028 522621:843198 523624:312066 524627:57337 547021:172 548024:73 663484:2226 664487:1153 665490:287 674035:65 677687:7891 678690:3548 679693:831 685467:2896 836530:31957 837534:20846 838537:6740 941942:106 968598:14514 969601:10403 970604:3605 990579:4682
103406:10427 104409:552 258777:80 300152:5401 301156:847 302159:85 322135:9285 522621:858645 523624:317757 524627:58893 547022:168 663484:2505 664487:1216 665489:296 677688:6995 678690:3093 679692:706 685466:3111 836531:36654 837534:23971 838537:7738 966219:69 968598:12652 969601:8740 970603:3203 990579:4093
103406:10173 104409:571 300153:4166 301156:659 302159:68 322136:7115 522621:795680 523624:294785 524627:54517 547021:125 663484:2055 664487:1031 665489:262 677687:4961 678690:2278 679694:497 685467:2737 836531:31317 837534:20246 838537:6672 914007:129 916241:137 968598:12488 969601:8606 970605:3068 990580:4143
103407:9595 104409:548 300153:3165 301156:534 322134:5390 522622:686701 523624:254911 524627:47360 547021:125 621769:91 663484:2261 664486:1144 665489:305 677688:4284 678691:1935 679693:398 685466:2774 836531:33592 837534:21853 838537:7127 968598:11885 969601:8267 970603:2866 982555:73 990580:3785
103406:9791 104407:478 300153:2864 301156:496 322135:4804 375784:89 522621:633468 523624:234354 524627:43310 547023:106 663484:1948 664487:1031 665490:274 677687:3370 678689:1490 679694:316 685466:2562 836531:30171 837534:19883 838537:6393 876946:94 968598:10975 969601:7641 970604:2659 990580:3460
103406:9008 104409:500 300153:2377 301156:376 322135:4080 522621:620426 523624:228105 524627:42246 547022:86 663484:1657 664487:865 665491:206 677688:3110 678690:1319 679694:291 685466:2070 819670:85 836531:32282 837534:21568 838538:6909 844922:67 968598:10917 969602:7831 970604:2676 990580:3581
103406:8672 104408:480 300153:1804 301156:294 322136:3056 331119:93 522621:541892 523624:200877 524627:37198 547022:102 639213:61 663484:1601 664488:760 665491:211 677687:2172 678691:953 679693:209 685467:2037 836532:26161 837534:16916 838537:5416 968597:9356 969601:6648 970604:2375 990581:2986
103405:8502 104409:447 127070:66 300153:1390 301157:217 322135:2227 384650:173 522621:585694 523624:217032 524626:39784 663484:1458 664487:779 665492:185 677687:1660 678690:735 679694:176 685465:1833 836531:24577 837533:15913 838537:5212 968598:8537 969601:5930 970603:2154 990580:2729
103406:7531 104409:353 193103:86 300153:1163 301156:192 322135:1949 430053:67 522621:493068 523624:182584 524627:34070 547022:66 663483:1412 664487:755 665489:177 677687:1378 678690:617 679696:139 685466:1773 836532:28177 837534:18033 838537:5899 968599:8044 969601:5694 970604:1992 990579:2595
103406:7132 104409:410 185401:83 300153:938 301156:199 322135:1754 522622:436694 523624:161072 524627:29583 663484:988 664486:524 665491:124 677686:1110 678689:525 679691:125 685466:1353 836531:28203 837534:18422 838537:5923 840437:85 968599:7155 969601:5234 970605:1886 990581:2407
103406:7258 104408:336 300153:698 301158:132 306506:170 322134:1100 522621:445856 523624:165446 524627:30424 651343:77 663484:1283 664489:617 665490:151 677687:755 678691:378 679694:96 685466:1670 836532:22713 837534:14805 838536:4794 968598:6573 969601:4973 970603:1693 990580:2174
103406:6911 104410:364 118848:71 300152:533 301154:85 322135:885 522621:403324 523624:148946 524627:27638 642797:60 663485:911 664488:452 665491:121 677687:632 678690:281 685466:1198 836531:21522 837534:14177 838537:4719 845035:79 968598:6287 969601:4482 970605:1560 990579:2121
103406:6397 104410:291 300154:390 301159:73 322135:739 474321:76 477340:79 522621:356060 523624:131432 524627:24236 642797:108 663484:1044 664486:532 665491:139 677687:541 678690:238 679692:61 685466:1357 836531:24724 837534:16145 838537:5222 968598:6243 969601:4396 970603:1563 990580:2005
103406:6007 104410:299 300153:347 322134:560 522621:310115 523624:114751 524628:21395 642796:194 643798:62 663483:912 664487:467 665489:106 677687:412 678690:169 685465:1091 834578:105 836531:21399 837534:13904 838538:4562 852574:101 968599:5372 969601:3728 970603:1315 990580:1707
103406:5728 104410:302 223486:69 300153:262 322136:436 446666:117 522620:294556 523624:109591 524628:20195 642796:257 643800:66 663484:821 664486:453 665490:107 677688:308 678689:127 685467:1146 836531:19484 837534:12583 838536:4074 968598:4855 969601:3339 970604:1263 990580:1608
103406:5311 104409:280 143001:87 300153:163 322134:293 522621:285920 523624:105546 524627:19583 642798:325 643799:120 663485:690 664487:355 665491:92 677687:194 678688:86 685466:957 822468:106 836531:18678 837534:12355 838537:3984 968598:4835 969600:3394 970605:1184 990580:1654
103406:5343 104408:301 300152:141 322135:218 503662:182 522621:254826 523624:94454 524627:17309 642797:537 643799:188 663484:646 664487:340 665490:85 677688:164 678692:67 685466:871 836532:16343 837534:10734 838537:3483 968599:4383 969601:3076 970604:1049 990580:1433 992071:67
103407:5468 104410:281 151119:66 300153:146 322136:198 522621:230720 523625:85323 524627:15834 642797:715 643799:250 663484:539 664488:287 665490:77 677688:116 685466:728 811447:75 836531:17235 837534:11273 838537:3638 968598:3710 969601:2509 970604:968 990579:1190
103406:5030 104410:268 300152:121 322136:139 350329:119 404828:81 522621:192120 523624:71357 524627:13087 642797:951 643799:384 644804:65 663483:577 664487:282 665491:67 677686:100 685465:688 836531:16345 837534:10562 838538:3346 968598:3008 969601:2192 970604:801 990580:998
103406:4978 104409:257 300154:78 322134:132 468665:83 522621:191412 523624:71153 524628:12847 642797:1387 643801:481 644803:91 663483:429 664485:219 685467:606 836531:16573 837535:10816 838537:3489 968598:2911 969601:2085 969789:75 970604:707 990579:982
103406:4013 104409:198 322137:110 522621:174822 523624:64445 524627:12012 623642:71 642797:1579 643799:566 644804:103 655443:67 663484:464 664487:218 685467:521 836531:15064 837533:9795 838537:3269 968598:2768 969601:2037 970604:718 990580:918
103406:3473 104410:185 104838:96 322137:65 522621:144131 523624:53583 524627:9759 642796:1855 643800:605 644801:114 663483:349 664487:151 685466:442 836531:13788 837534:9151 838537:3026 861559:69 968598:2180 969600:1494 970604:508 990580:701
103406:3302 104407:196 522621:123667 523624:45726 524628:8402 582319:83 642797:2272 643801:726 644803:117 663486:326 664486:163 685466:450 836531:12980 837534:8496 838537:2660 948441:61 968599:2231 969601:1512 970604:555 990580:708
103406:3350 104410:205 522621:118409 523624:44012 524627:8089 642798:2360 643801:771 644801:131 663484:297 664486:128 685467:334 740569:69 794473:61 836532:12238 837534:7827 838537:2604 867511:64 968598:1785 969600:1200 970603:433 990580:626
103407:2974 104409:166 506517:177 522621:116886 523624:42871 524628:8023 642797:2784 643800:940 644803:157 663484:238 664489:124 685466:309 740567:159 741570:70 762551:72 826099:131 836531:9795 837534:6460 838538:2112 968599:1905 969602:1305 970604:458 990579:602
103406:2838 104408:141 144714:157 373436:64 522621:100890 523624:37423 524627:6835 642797:3005 643801:1036 644803:171 663483:211 664488:90 685466:277 740566:259 741572:126 762549:145 836531:10681 837535:7065 838537:2255 968597:1540 969600:1094 970603:389 990580:490
103406:2791 104410:131 522621:79057 523624:29142 524627:5401 642798:3226 643800:1079 644803:186 663484:182 664486:95 685465:243 706777:96 740565:434 741570:219 762550:245 834215:159 836530:9945 837534:6539 838538:2090 968598:1317 969601:941 970603:279 990580:441
103406:2553 104409:136 522621:75049 523624:27833 524626:5139 642798:3127 643801:1054 644805:215 663483:140 664488:66 685465:194 707844:98 740566:723 741570:359 742573:115 762548:428 767224:87 836531:9065 837534:5930 838538:1932 968598:1202 969601:871 970603:297 990580:416
100912:66 103407:2229 104409:126 276371:98 522622:64540 523624:23594 524627:4354 642797:3519 643800:1181 644804:176 663484:157 664486:89 685467:194 740567:1097 741570:513 742574:130 762549:644 836531:8669 837534:5587 838538:1856 968598:1192 969600:835 970603:298 990581:389 996426:68
103406:2187 104409:128 488202:134 522621:65539 523624:24314 524627:4495 621924:98 642796:3814 643800:1295 644804:213 663485:135 664486:88 679824:73 685466:178 740567:1909 741569:1010 742573:259 762549:1108 836531:8060 837535:5148 838537:1708 968599:854 969602:613 970604:216 990580:277 996425:91
103406:1768 104410:101 246341:100 474693:94 488202:216 489207:65 522621:50698 523624:18938 524626:3402 642798:3334 643800:1107 644803:212 663484:139 664488:60 685466:141 740567:2735 741571:1426 742572:340 762549:1597 836531:6962 837534:4776 838536:1581 968598:815 969600:574 970602:212 990581:281 996426:146 997427:92
103406:1617 104410:77 305076:91 488203:334 489205:73 522621:43931 523624:16167 524627:2950 642796:3234 643800:1093 644804:191 663485:108 685466:149 740567:4030 741571:2014 742573:493 762549:2381 836531:6494 837534:4265 838537:1353 846342:68 968597:700 969600:583 970604:175 990580:252 996426:211 997427:114
103406:1707 104410:90 136854:98 488202:505 489207:97 522621:40933 523624:15474 524627:2811 642797:2894 643800:985 644803:173 685466:101 740567:7056 741571:3526 742573:974 762549:4098 836531:6476 837534:4114 838536:1392 877280:107 968598:694 969599:454 970605:164 990580:227 996424:308 997429:186
103406:1733 104408:113 488204:908 489205:208 522622:37958 523624:13991 524626:2603 595734:75 642797:3202 643800:1045 644803:171 663483:78 685466:99 740567:11080 741570:5658 742573:1431 762549:6563 765864:215 836531:6859 837533:4464 838537:1541 968599:658 969601:463 970605:162 990580:213 996426:447 997428:266 998433:75
103406:1517 104409:86 413843:75 488203:1203 489206:288 522621:35082 523624:12834 524627:2307 548658:69 642796:2868 643800:934 644805:175 685464:80 740567:12657 741570:6456 742574:1626 762549:7678 836531:5305 837534:3474 838537:1109 968598:552 969600:376 970606:119 990583:170 996424:619 997429:389 998432:122
103406:1446 104407:75 253520:87 376160:69 488204:1425 489206:377 490209:62 522621:24803 523624:9270 524627:1724 642797:2578 643800:861 644803:149 663484:63 685466:62 740567:20237 741570:10368 742573:2665 762549:11962 836532:5283 837534:3399 838537:1144 968596:460 969600:315 970603:91 990581:135 996425:788 997427:474 998431:157
103407:1504 104407:91 371042:71 391471:62 488203:2375 489206:561 490209:82 522621:25385 523624:9473 524626:1738 642797:2447 643800:823 644803:125 663483:60 685467:82 740567:26667 741570:13520 742572:3475 762548:15564 836531:5223 837534:3433 838537:1092 968598:446 969602:272 970603:102 990581:130 996426:1052 997429:676 998430:199
103407:1092 208629:62 488204:2640 489205:695 490210:77 512841:60 522621:19763 523623:7367 524626:1395 642796:1856 643801:644 644802:101 685467:77 740567:31852 741569:16086 742573:4290 762549:18939 836531:4137 837533:2585 838537:874 968598:293 969599:238 970603:78 990580:117 996425:1348 997429:888 998431:293
103406:934 355826:93 441183:155 488203:3828 489207:884 490209:123 522621:16772 523624:6149 524627:1097 642797:1945 643800:639 644801:99 740567:45927 741570:23572 742572:6074 762549:27035 836531:4151 837534:2801 838536:987 968599:288 969601:204 970602:82 990580:107 996425:1708 997429:1026 998432:335
103407:1060 194980:69 373605:194 488203:4943 489206:1216 490207:160 522621:16393 523624:6112 524627:1128 642797:1778 643799:563 644804:81 740567:63188 741570:32705 742573:8445 762548:37279 836531:3834 837535:2553 838537:859 968599:236 969602:170 990579:76 996425:2195 997428:1413 998432:467
103406:937 301203:65 488203:5186 489205:1296 490207:143 522621:12373 523624:4478 524627:804 566248:76 642796:1281 643800:440 740567:72124 741570:37059 742573:9308 762549:42369 836531:2649 837534:1733 838537:569 968598:199 969600:134 970603:64 990580:61 996424:2168 997428:1431 998431:477
