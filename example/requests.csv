reference,channel,customer_name,customer_email,customer_phone,description,received,service,priority,ward,is_closed,closed_on,street_id,defect_depth_mm,is_on_carriageway,lamp_number,lamp_fault,property_id,bin_kind,missed_on,bulky_items,fee_pence,payment_id,tipped_material,is_hazardous,easting,northing,complaint_stage,complaint_officer,compensation_pence,ombudsman_case
100000,web,,,,,2026-02-02,missed bin,3,32,true,2026-02-14,,,,,,39157344790,refuse,2026-02-02,,,,,false,,,,,,
100001,web,Resident 70964,resident49965@example.org,,,2026-11-08,pothole,3,1,true,2026-12-03,23720696,101,true,,,,,,,,,,false,394992,238741,,,,
100002,web,,,,,2026-09-28,lighting,1,29,true,2026-10-19,71686932,,,38,out,,,,,,,,false,394338,249869,,,,
100003,web,,,,,2026-02-21,fly-tip,3,47,true,2026-03-03,77216197,,,,,,,,,,,"tyres, oil",false,438692,247283,,,,
100004,email,,,,,2026-09-13,missed bin,3,38,true,2026-10-06,,,,,,64964432728,recycling,2026-09-13,,,,,false,,,,,,
100005,web,Resident 5699,resident80584@example.org,,,2026-12-12,fly-tip,3,6,true,2027-01-05,62781805,,,,,,,,,,,"tyres, oil",false,390728,234140,,,,
100006,web,,,,,2026-09-15,missed bin,3,1,true,2026-10-12,,,,,,42419866872,recycling,2026-09-15,,,,,false,,,,,,
100007,phone,Resident 47806,resident26193@example.org,,,2026-08-24,pothole,3,25,true,2026-09-21,27347564,72,true,,,,,,,,,,false,428529,233587,,,,
100008,web,,,,,2026-08-01,bulky,3,35,true,2026-08-11,,,,,,93572104131,,,1,1200,264716576123012100,,false,,,,,,
100009,web,,,,,2026-02-16,missed bin,3,52,false,,,,,,,18892529958,refuse,2026-02-16,,,,,false,,,,,,
100010,web,,,,,2026-05-18,missed bin,3,40,true,2026-05-23,,,,,,45045324779,garden,2026-05-18,,,,,false,,,,,,
100011,web,Resident 95702,resident27405@example.org,,,2026-05-31,lighting,3,21,true,2026-06-09,66494748,,,25,flickering,,,,,,,,false,405333,222501,,,,
100012,web,Resident 28914,,,"Reported 7 times, and told it was ""in hand""",2026-04-26,complaint,3,10,false,,,,,,,,,,,,,,false,,,2,Officer 8,,
100013,web,,,,,2026-04-25,pothole,3,2,true,2026-05-05,67216934,35,false,,,,,,,,,,false,423242,241349,,,,
100014,email,,,,"Reported 8 times, and told it was ""in hand""",2026-02-06,missed bin,1,59,true,2026-02-14,,,,,,10560025634,garden,2026-02-06,,,,,false,,,,,,
100015,web,Resident 26267,resident26969@example.org,,,2026-10-19,missed bin,3,53,false,,,,,,,94628134991,garden,2026-10-19,,,,,false,,,,,,
100016,web,,,,,2026-09-10,pothole,3,43,true,2026-09-10,63999108,92,true,,,,,,,,,,false,401321,240116,,,,
100017,web,Resident 30754,resident5295@example.org,07700 900173,"Reported 3 times, and told it was ""in hand""",2026-03-11,complaint,3,14,true,2026-03-23,,,,,,,,,,,,,false,,,2,Officer 8,,
100018,web,,,,,2026-04-20,fly-tip,3,22,true,2026-05-01,25289132,,,,,,,,,,,"tyres, oil",false,402206,222300,,,,
100019,web,Resident 76992,,07700 900584,,2026-09-08,lighting,3,36,true,2026-09-21,29774080,,,17,flickering,,,,,,,,false,384796,224918,,,,
100020,web,,,,"Reported 7 times, and told it was ""in hand""",2026-05-17,pothole,3,19,false,,47202841,47,false,,,,,,,,,,false,410000,258770,,,,
100021,web,,,,,2026-07-31,missed bin,3,57,true,2026-08-25,,,,,,91553519773,recycling,2026-07-31,,,,,false,,,,,,
100022,web,,,,,2026-03-23,lighting,3,7,false,,49463177,,,71,flickering,,,,,,,,false,432853,235581,,,,
100023,web,,,,,2026-06-12,missed bin,3,1,false,,,,,,,94724602494,recycling,2026-06-12,,,,,false,,,,,,
100024,email,,,,,2026-06-12,missed bin,3,8,true,2026-07-06,,,,,,77380262148,garden,2026-06-12,,,,,false,,,,,,
100025,web,,,,,2026-04-12,missed bin,3,6,true,2026-05-06,,,,,,20513660068,garden,2026-04-12,,,,,false,,,,,,
100026,web,,,,,2026-06-07,missed bin,3,12,true,2026-07-05,,,,,,52611880088,refuse,2026-06-07,,,,,false,,,,,,
100027,web,Resident 98399,,,,2026-11-02,pothole,3,15,true,2026-11-04,19518233,39,true,,,,,,,,,,false,397567,236123,,,,
100028,web,,,,,2026-09-14,missed bin,3,21,false,,,,,,,32218905689,refuse,2026-09-14,,,,,false,,,,,,
100029,web,Resident 41427,,,,2026-02-24,missed bin,2,54,true,2026-03-02,,,,,,83622957775,garden,2026-02-24,,,,,false,,,,,,
100030,web,,,,,2026-12-20,pothole,3,20,true,2027-01-11,43191626,84,false,,,,,,,,,,false,436498,243763,,,,
100031,web,,,,,2026-05-09,pothole,3,55,true,2026-06-04,44624025,144,true,,,,,,,,,,false,402195,211240,,,,
100032,web,Resident 63700,resident69297@example.org,07700 900914,,2026-02-01,pothole,3,38,true,2026-02-09,63391451,122,true,,,,,,,,,,false,434325,218147,,,,
100033,web,,,,,2026-12-18,pothole,3,15,true,2027-01-02,65330739,106,true,,,,,,,,,,false,394749,246717,,,,
100034,web,,,,,2026-11-27,missed bin,3,59,true,2026-12-25,,,,,,33058348507,garden,2026-11-27,,,,,false,,,,,,
100035,web,,,,,2026-12-21,missed bin,3,36,true,2027-01-13,,,,,,93600586477,refuse,2026-12-21,,,,,false,,,,,,
100036,web,,,,,2026-10-20,fly-tip,3,10,true,2026-11-07,16997202,,,,,,,,,,,"tyres, oil",false,427159,249659,,,,
100037,web,,,,,2026-03-26,pothole,3,3,true,2026-04-03,45906764,41,false,,,,,,,,,,false,421186,206622,,,,
100038,web,,,,,2026-12-04,bulky,3,6,false,,,,,,,63398991627,,,2,2400,375238222679852725,,false,,,,,,
100039,web,,,,,2026-04-19,pothole,3,39,false,,47268563,83,true,,,,,,,,,,false,423287,219364,,,,
100040,web,,,,,2026-10-24,pothole,1,41,true,2026-10-30,29919312,71,true,,,,,,,,,,false,391328,218663,,,,
100041,web,,,,,2026-03-28,lighting,3,32,true,2026-04-03,61439801,,,27,flickering,,,,,,,,false,417391,257601,,,,
100042,web,,,,,2026-10-19,missed bin,3,35,true,2026-11-11,,,,,,19176601411,garden,2026-10-19,,,,,false,,,,,,
100043,web,,,,,2026-12-13,pothole,3,34,true,2027-01-04,50909454,122,true,,,,,,,,,,false,409461,222951,,,,
100044,web,,,,,2026-07-13,missed bin,3,36,true,2026-08-01,,,,,,81847847331,refuse,2026-07-13,,,,,false,,,,,,
100045,email,,,,,2026-07-29,bulky,3,45,true,2026-08-14,,,,,,58092299832,,,5,6000,782312783854609157,,false,,,,,,
100046,web,,,,,2026-11-15,pothole,3,47,false,,43236520,94,true,,,,,,,,,,false,384439,232289,,,,
100047,web,,,,,2026-07-23,lighting,3,55,true,2026-08-16,56902396,,,34,flickering,,,,,,,,false,419679,200663,,,,
100048,web,Resident 8781,resident2587@example.org,07700 900727,,2026-05-13,missed bin,3,30,true,2026-05-16,,,,,,90508078201,recycling,2026-05-13,,,,,false,,,,,,
100049,web,Resident 68576,resident61333@example.org,,,2026-07-25,lighting,3,18,true,2026-07-31,54821396,,,35,out,,,,,,,,false,395547,258066,,,,
100050,web,,,,,2026-12-01,missed bin,3,53,true,2026-12-24,,,,,,62536529060,garden,2026-12-01,,,,,false,,,,,,
100051,web,,,,,2026-11-09,missed bin,3,15,true,2026-11-16,,,,,,64213018790,recycling,2026-11-09,,,,,false,,,,,,
100052,web,,,,,2026-05-18,missed bin,3,41,false,,,,,,,72616957794,garden,2026-05-18,,,,,false,,,,,,
100053,web,,,,,2026-05-15,pothole,3,11,true,2026-06-06,51575533,122,true,,,,,,,,,,false,408880,223664,,,,
100054,web,Resident 98622,resident4549@example.org,,,2026-02-24,missed bin,3,21,true,2026-03-01,,,,,,14488157776,garden,2026-02-24,,,,,false,,,,,,
100055,web,,,,,2026-11-10,lighting,3,43,true,2026-12-02,39805080,,,52,out,,,,,,,,false,391317,206241,,,,
100056,web,,,,,2026-04-29,missed bin,3,19,true,2026-05-05,,,,,,54057237353,recycling,2026-04-29,,,,,false,,,,,,
100057,web,Resident 99426,resident3992@example.org,07700 900148,"Reported 7 times, and told it was ""in hand""",2026-01-24,complaint,3,1,true,2026-02-05,,,,,,,,,,,,,false,,,2,Officer 3,,
100058,web,,,,,2026-10-17,pothole,3,9,true,2026-10-26,14760654,35,true,,,,,,,,,,false,439381,200946,,,,
100059,web,,,,,2026-08-10,bulky,3,2,true,2026-08-18,,,,,,39401725951,,,4,4800,380239258889453948,,false,,,,,,
100060,web,,,,,2026-05-05,lighting,1,38,true,2026-05-24,95682069,,,67,out,,,,,,,,false,425747,236717,,,,
100061,email,Resident 7695,,,,2026-12-31,pothole,3,59,true,2027-01-23,19701823,84,true,,,,,,,,,,false,420020,247259,,,,
100062,email,Resident 87065,resident51798@example.org,,,2026-02-16,missed bin,3,33,false,,,,,,,27352174419,garden,2026-02-16,,,,,false,,,,,,
100063,web,,,,,2026-09-26,pothole,3,17,true,2026-09-27,17806446,86,true,,,,,,,,,,false,436340,225181,,,,
100064,web,,,,,2026-12-14,bulky,3,28,true,2026-12-20,,,,,,80174024676,,,4,4800,1032698351827538742,,false,,,,,,
100065,web,,,,,2026-08-18,lighting,3,36,true,2026-09-09,14062551,,,38,out,,,,,,,,false,414083,235102,,,,
100066,web,,,,,2026-07-29,missed bin,3,37,true,2026-08-23,,,,,,85810970432,recycling,2026-07-29,,,,,false,,,,,,
100067,web,,,,,2026-09-24,missed bin,3,34,true,2026-10-17,,,,,,88716289937,refuse,2026-09-24,,,,,false,,,,,,
100068,email,,,,,2026-07-06,pothole,3,53,true,2026-07-24,28063185,32,true,,,,,,,,,,false,432518,203676,,,,
100069,web,,,,,2026-12-26,bulky,3,22,false,,,,,,,60008455543,,,4,4800,535614558076731252,,false,,,,,,
100070,web,,,,,2026-01-15,pothole,3,44,true,2026-01-18,65178090,32,false,,,,,,,,,,false,392097,250221,,,,
100071,web,,,,,2026-04-15,lighting,3,41,true,2026-05-12,39176347,,,83,out,,,,,,,,false,384771,252049,,,,
100072,web,,,,,2026-09-07,pothole,3,19,true,2026-09-22,41570925,128,true,,,,,,,,,,false,436720,258907,,,,
100073,web,,,,,2026-09-04,missed bin,3,53,false,,,,,,,37519188545,refuse,2026-09-04,,,,,false,,,,,,
100074,web,,,,,2026-09-07,pothole,3,40,true,2026-09-25,57221322,137,true,,,,,,,,,,false,407891,202629,,,,
100075,web,,,,,2026-10-04,lighting,3,20,false,,82884083,,,83,flickering,,,,,,,,false,400680,250893,,,,
100076,web,,,,,2026-09-23,bulky,3,41,true,2026-09-27,,,,,,72304158599,,,5,6000,634100446674056599,,false,,,,,,
100077,phone,,,,,2026-01-05,missed bin,3,24,true,2026-01-26,,,,,,12876237781,refuse,2026-01-05,,,,,false,,,,,,
100078,web,,,,,2026-08-26,pothole,3,51,true,2026-09-10,62138060,136,false,,,,,,,,,,false,430373,222055,,,,
100079,email,,,,,2026-03-30,missed bin,3,55,true,2026-04-12,,,,,,50861409767,garden,2026-03-30,,,,,false,,,,,,
100080,web,Resident 27019,,07700 900026,,2026-09-06,missed bin,3,54,false,,,,,,,68910544259,refuse,2026-09-06,,,,,false,,,,,,
100081,web,,,,,2026-02-20,missed bin,3,47,true,2026-03-05,,,,,,18571828552,garden,2026-02-20,,,,,false,,,,,,
100082,phone,,,,,2026-11-30,missed bin,3,48,true,2026-12-21,,,,,,26067992043,recycling,2026-11-30,,,,,false,,,,,,
100083,phone,,,,,2026-12-27,bulky,3,44,false,,,,,,,50575814116,,,5,6000,1043484309819385219,,false,,,,,,
100084,web,,,,,2026-03-18,pothole,3,58,true,2026-03-26,82036750,93,false,,,,,,,,,,false,407302,248704,,,,
100085,web,,,,,2026-11-16,fly-tip,3,32,true,2026-12-09,45907763,,,,,,,,,,,rubble,false,423075,222733,,,,
100086,web,,,,,2026-04-28,bulky,3,18,true,2026-05-02,,,,,,36870673282,,,4,4800,726370570929951237,,false,,,,,,
100087,web,,,,,2026-11-08,pothole,3,27,true,2026-11-17,38776322,147,true,,,,,,,,,,false,397501,232199,,,,
100088,web,,,,,2026-04-03,pothole,3,38,true,2026-04-04,80931585,54,true,,,,,,,,,,false,413026,221365,,,,
100089,web,,,,,2026-09-10,missed bin,3,8,true,2026-09-18,,,,,,19556421785,garden,2026-09-10,,,,,false,,,,,,
100090,web,,,,,2026-12-17,pothole,3,37,true,2027-01-14,53975225,21,false,,,,,,,,,,false,400176,227673,,,,
100091,web,,,,,2026-04-25,missed bin,2,41,true,2026-05-18,,,,,,63766246747,refuse,2026-04-25,,,,,false,,,,,,
100092,web,,,,"Reported 2 times, and told it was ""in hand""",2026-03-15,missed bin,3,3,true,2026-03-18,,,,,,54238103743,refuse,2026-03-15,,,,,false,,,,,,
100093,web,,,,,2026-07-24,missed bin,3,47,true,2026-08-14,,,,,,45772016336,refuse,2026-07-24,,,,,false,,,,,,
100094,phone,,,,,2026-06-30,fly-tip,2,39,true,2026-07-21,80831219,,,,,,,,,,,"tyres, oil",false,417790,240674,,,,
100095,web,,,,,2026-11-20,fly-tip,3,9,true,2026-11-25,68332671,,,,,,,,,,,"tyres, oil",false,395766,214091,,,,
100096,web,Resident 40386,resident17329@example.org,07700 900935,,2026-08-31,pothole,3,46,true,2026-09-20,83115471,149,true,,,,,,,,,,false,415664,223798,,,,
100097,web,,,,,2026-04-21,lighting,3,52,true,2026-05-19,30884892,,,49,flickering,,,,,,,,false,399159,210470,,,,
100098,web,,,,,2026-06-01,missed bin,3,52,false,,,,,,,99400717404,refuse,2026-06-01,,,,,false,,,,,,
100099,web,,,,"Reported 7 times, and told it was ""in hand""",2026-08-24,fly-tip,3,28,true,2026-09-22,64510356,,,,,,,,,,,"tyres, oil",true,404257,226766,,,,
100100,phone,,,,,2026-01-22,lighting,3,34,true,2026-01-30,97894135,,,46,flickering,,,,,,,,false,431309,237239,,,,
100101,web,,,,,2026-05-03,bulky,3,23,true,2026-05-04,,,,,,67181899872,,,3,3600,758109716502332946,,false,,,,,,
100102,web,,,,,2026-11-12,fly-tip,3,25,true,2026-11-22,41951861,,,,,,,,,,,rubble,true,408902,252310,,,,
100103,web,,,,,2026-11-26,missed bin,3,58,true,2026-12-14,,,,,,74517558547,refuse,2026-11-26,,,,,false,,,,,,
100104,web,,,,,2026-04-27,missed bin,2,22,true,2026-05-22,,,,,,73036365355,garden,2026-04-27,,,,,false,,,,,,
100105,web,Resident 3437,resident23981@example.org,,,2026-04-10,bulky,3,26,true,2026-05-09,,,,,,27717662757,,,1,1200,478020893768512132,,false,,,,,,
100106,phone,,,,"Reported 8 times, and told it was ""in hand""",2026-05-28,pothole,3,34,false,,63223701,78,true,,,,,,,,,,false,381231,230436,,,,
100107,phone,,,,,2026-08-05,missed bin,3,22,true,2026-08-22,,,,,,87032082575,refuse,2026-08-05,,,,,false,,,,,,
100108,web,,,,,2026-08-07,pothole,1,3,true,2026-08-29,82041900,39,true,,,,,,,,,,false,420099,242831,,,,
100109,web,,,,,2026-07-18,lighting,3,7,true,2026-08-03,11633206,,,3,flickering,,,,,,,,false,395675,250944,,,,
100110,email,,,,,2026-03-10,missed bin,3,50,true,2026-03-26,,,,,,69283625187,garden,2026-03-10,,,,,false,,,,,,
100111,web,,,,,2026-04-13,pothole,3,18,true,2026-05-01,33509218,41,false,,,,,,,,,,false,398316,255367,,,,
100112,web,,,,,2026-06-28,missed bin,3,37,true,2026-07-02,,,,,,48477809203,refuse,2026-06-28,,,,,false,,,,,,
100113,web,Resident 87463,resident97825@example.org,,,2026-04-12,pothole,3,46,true,2026-04-29,36284856,41,true,,,,,,,,,,false,410179,225645,,,,
100114,web,,,,,2026-11-02,missed bin,3,35,false,,,,,,,65189984154,refuse,2026-11-02,,,,,false,,,,,,
100115,web,Resident 39182,resident60745@example.org,07700 900819,"Reported 8 times, and told it was ""in hand""",2026-07-02,complaint,3,12,true,2026-07-13,,,,,,,,,,,,,false,,,2,Officer 8,,
100116,web,,,,,2026-02-22,lighting,3,49,true,2026-02-23,52359806,,,21,out,,,,,,,,false,434300,251200,,,,
100117,web,,,,,2026-08-11,missed bin,3,16,true,2026-08-23,,,,,,38810048767,recycling,2026-08-11,,,,,false,,,,,,
100118,web,,,,"Reported 3 times, and told it was ""in hand""",2026-10-24,bulky,3,1,true,2026-11-17,,,,,,63956440461,,,4,4800,707411691864122689,,false,,,,,,
100119,web,,,,,2026-10-11,lighting,3,55,true,2026-11-01,46504510,,,64,out,,,,,,,,false,407603,226119,,,,
100120,web,Resident 88882,resident55399@example.org,,,2026-01-09,missed bin,3,3,true,2026-02-01,,,,,,56919917663,refuse,2026-01-09,,,,,false,,,,,,
100121,web,,,,"Reported 2 times, and told it was ""in hand""",2026-09-15,missed bin,3,33,true,2026-09-22,,,,,,91078222097,refuse,2026-09-15,,,,,false,,,,,,
100122,email,,,,,2026-04-01,bulky,3,31,true,2026-04-28,,,,,,90897848188,,,4,4800,1144935696214807446,,false,,,,,,
100123,web,,,,,2026-06-04,pothole,3,58,false,,74042848,24,true,,,,,,,,,,false,383216,236188,,,,
100124,web,,,,,2026-10-29,missed bin,3,18,true,2026-11-23,,,,,,60576142691,recycling,2026-10-29,,,,,false,,,,,,
100125,web,,,,,2026-10-25,missed bin,3,37,true,2026-11-04,,,,,,16660992560,garden,2026-10-25,,,,,false,,,,,,
100126,email,,,,,2026-02-12,fly-tip,3,22,true,2026-02-12,53624779,,,,,,,,,,,"tyres, oil",false,390532,259628,,,,
100127,email,,,,,2026-06-12,missed bin,3,53,true,2026-06-20,,,,,,59859577847,refuse,2026-06-12,,,,,false,,,,,,
100128,web,,,,,2026-05-16,missed bin,3,26,true,2026-06-04,,,,,,18948480671,garden,2026-05-16,,,,,false,,,,,,
100129,web,,,,,2026-02-12,missed bin,3,36,true,2026-02-18,,,,,,44784192125,garden,2026-02-12,,,,,false,,,,,,
100130,phone,Resident 47702,,07700 900323,,2026-04-15,missed bin,3,36,false,,,,,,,82410504613,refuse,2026-04-15,,,,,false,,,,,,
100131,web,,,,,2026-10-13,missed bin,3,38,true,2026-10-29,,,,,,33298391249,refuse,2026-10-13,,,,,false,,,,,,
100132,web,Resident 46488,resident83283@example.org,07700 900500,"Reported 2 times, and told it was ""in hand""",2026-09-17,complaint,3,18,true,2026-09-28,,,,,,,,,,,,,false,,,2,Officer 5,,
100133,web,,,,,2026-10-10,missed bin,3,15,true,2026-11-05,,,,,,15039352071,garden,2026-10-10,,,,,false,,,,,,
100134,web,,,,,2026-09-17,missed bin,1,26,true,2026-09-22,,,,,,51330720275,garden,2026-09-17,,,,,false,,,,,,
100135,email,,,,,2026-01-11,missed bin,3,53,true,2026-01-13,,,,,,68613105995,refuse,2026-01-11,,,,,false,,,,,,
100136,web,,,,,2026-11-08,fly-tip,2,36,true,2026-12-01,70407930,,,,,,,,,,,"tyres, oil",false,417729,259324,,,,
100137,web,,,,,2026-07-22,missed bin,3,17,true,2026-08-15,,,,,,72094817632,recycling,2026-07-22,,,,,false,,,,,,
100138,web,,,,,2026-06-21,lighting,3,41,false,,24927990,,,46,out,,,,,,,,false,383555,242070,,,,
100139,web,Resident 15713,resident84598@example.org,07700 900799,,2026-07-13,missed bin,3,22,false,,,,,,,35983441904,garden,2026-07-13,,,,,false,,,,,,
100140,web,,,,,2026-11-08,fly-tip,1,2,true,2026-12-02,87046745,,,,,,,,,,,"tyres, oil",false,413041,249141,,,,
100141,email,Resident 81510,resident39223@example.org,,"Reported 4 times, and told it was ""in hand""",2026-02-07,complaint,3,15,true,2026-02-27,,,,,,,,,,,,,false,,,1,Officer 3,,
100142,web,,,,,2026-12-27,missed bin,3,29,true,2026-12-27,,,,,,61505541369,recycling,2026-12-27,,,,,false,,,,,,
100143,phone,,,,,2026-06-12,pothole,3,38,true,2026-07-03,11515718,99,false,,,,,,,,,,false,398095,228149,,,,
100144,web,,,,,2026-11-07,missed bin,2,48,true,2026-12-02,,,,,,15285202624,refuse,2026-11-07,,,,,false,,,,,,
100145,phone,Resident 70509,resident2456@example.org,,,2026-05-30,missed bin,3,14,true,2026-06-22,,,,,,18680297403,refuse,2026-05-30,,,,,false,,,,,,
100146,web,,,,,2026-05-17,pothole,3,36,false,,62539882,35,true,,,,,,,,,,false,391971,213811,,,,
100147,web,,,,,2026-07-28,missed bin,3,37,true,2026-08-21,,,,,,36563733967,refuse,2026-07-28,,,,,false,,,,,,
100148,phone,Resident 11700,resident29859@example.org,,,2026-06-10,missed bin,3,5,true,2026-06-11,,,,,,51865671315,recycling,2026-06-10,,,,,false,,,,,,
100149,web,,,,,2026-03-01,missed bin,3,51,true,2026-03-10,,,,,,47426553310,garden,2026-03-01,,,,,false,,,,,,
100150,web,,,,,2026-05-09,missed bin,3,21,true,2026-06-05,,,,,,95329191106,recycling,2026-05-09,,,,,false,,,,,,
100151,email,,,,,2026-05-06,pothole,3,57,true,2026-05-26,19699736,131,false,,,,,,,,,,false,387460,215710,,,,
100152,web,,,,,2026-07-09,fly-tip,3,24,true,2026-07-24,59699301,,,,,,,,,,,rubble,false,413504,201121,,,,
100153,web,,,,,2026-03-18,pothole,3,42,true,2026-03-20,44075605,80,true,,,,,,,,,,false,433258,240110,,,,
100154,web,,,,"Reported 2 times, and told it was ""in hand""",2026-02-09,pothole,3,36,true,2026-02-12,52391688,37,true,,,,,,,,,,false,435364,210210,,,,
100155,web,,,,,2026-04-09,lighting,2,48,false,,94160099,,,86,flickering,,,,,,,,false,431233,233004,,,,
100156,phone,,,,,2026-01-17,fly-tip,3,4,true,2026-01-27,42795008,,,,,,,,,,,"tyres, oil",false,416918,226408,,,,
100157,web,,,,,2026-04-11,pothole,3,9,true,2026-04-19,40611911,39,true,,,,,,,,,,false,389231,210641,,,,
100158,web,Resident 26898,resident18651@example.org,07700 900213,"Reported 5 times, and told it was ""in hand""",2026-10-05,pothole,3,56,true,2026-10-20,57731847,70,true,,,,,,,,,,false,391985,233583,,,,
100159,web,,,,,2026-01-26,missed bin,3,6,true,2026-02-22,,,,,,19497934645,recycling,2026-01-26,,,,,false,,,,,,
100160,web,,,,,2026-10-22,missed bin,3,54,false,,,,,,,35846889438,recycling,2026-10-22,,,,,false,,,,,,
100161,web,,,,,2026-07-07,fly-tip,3,23,true,2026-07-17,86124668,,,,,,,,,,,"tyres, oil",false,423534,248596,,,,
100162,email,,,,,2026-08-01,pothole,2,5,true,2026-08-06,40305324,100,true,,,,,,,,,,false,439537,221460,,,,
100163,email,,,,,2026-08-01,fly-tip,3,11,true,2026-08-14,39179592,,,,,,,,,,,"tyres, oil",false,408221,240171,,,,
100164,web,,,,,2026-11-08,pothole,3,12,true,2026-11-20,86101675,69,true,,,,,,,,,,false,403387,234231,,,,
100165,web,Resident 22339,resident65165@example.org,07700 900395,"Reported 6 times, and told it was ""in hand""",2026-05-05,complaint,3,41,true,2026-05-06,,,,,,,,,,,,,false,,,2,Officer 7,,
100166,web,,,,,2026-08-19,lighting,3,38,true,2026-08-30,68757321,,,31,flickering,,,,,,,,false,433844,223128,,,,
100167,web,,,,,2026-04-10,bulky,1,29,false,,,,,,,55386374248,,,2,2400,565412801780810126,,false,,,,,,
100168,web,,,,,2026-11-09,fly-tip,3,42,true,2026-11-21,52253611,,,,,,,,,,,"tyres, oil",true,410534,208083,,,,
100169,web,,,,,2026-11-13,bulky,3,15,true,2026-11-27,,,,,,85206806760,,,3,3600,599434155141796870,,false,,,,,,
100170,web,,,,,2026-04-16,pothole,3,10,true,2026-04-26,61004729,65,true,,,,,,,,,,false,387802,227881,,,,
100171,web,,,,"Reported 3 times, and told it was ""in hand""",2026-04-16,pothole,3,47,true,2026-04-20,34425894,141,true,,,,,,,,,,false,409057,226028,,,,
100172,web,,,,,2026-10-30,fly-tip,3,25,true,2026-11-23,90246909,,,,,,,,,,,"tyres, oil",false,391372,255174,,,,
100173,phone,,,,,2026-02-03,bulky,3,29,true,2026-03-03,,,,,,26089319684,,,4,4800,861420833212818655,,false,,,,,,
100174,web,,,,,2026-09-17,pothole,3,26,true,2026-10-15,74124216,149,true,,,,,,,,,,false,420210,248558,,,,
100175,web,,,,,2026-04-26,pothole,3,14,true,2026-04-30,23817934,128,true,,,,,,,,,,false,386776,245820,,,,
100176,web,,,,,2026-05-24,missed bin,3,25,true,2026-06-16,,,,,,51714324509,garden,2026-05-24,,,,,false,,,,,,
100177,web,,,,,2026-03-31,lighting,3,12,true,2026-04-17,52760134,,,41,flickering,,,,,,,,false,388086,235136,,,,
100178,web,,,,,2026-10-25,lighting,3,38,true,2026-11-16,81975490,,,28,out,,,,,,,,false,405830,253984,,,,
100179,web,,,,,2026-05-06,pothole,1,21,true,2026-05-06,58528492,124,true,,,,,,,,,,false,402562,223561,,,,
100180,web,,,,,2026-06-10,fly-tip,3,45,true,2026-06-10,56997568,,,,,,,,,,,rubble,false,405473,242685,,,,
100181,web,,,,,2026-05-31,missed bin,3,1,true,2026-06-13,,,,,,31268641410,refuse,2026-05-31,,,,,false,,,,,,
100182,web,Resident 21039,,07700 900452,"Reported 6 times, and told it was ""in hand""",2026-06-24,complaint,3,28,false,,,,,,,,,,,,,,false,,,2,Officer 3,7500,
100183,web,,,,,2026-08-09,pothole,3,22,true,2026-08-30,28399660,25,true,,,,,,,,,,false,400792,238972,,,,
100184,web,,,,,2026-09-08,pothole,3,42,true,2026-09-26,58387462,55,true,,,,,,,,,,false,389356,213699,,,,
100185,web,,,,,2026-01-16,pothole,3,57,true,2026-02-07,10678843,97,true,,,,,,,,,,false,439529,252240,,,,
100186,email,,,,,2026-02-26,bulky,3,7,false,,,,,,,81196500712,,,4,4800,323540387488874948,,false,,,,,,
100187,web,,,,,2026-07-16,missed bin,1,24,true,2026-07-20,,,,,,41086980705,refuse,2026-07-16,,,,,false,,,,,,
100188,web,,,,,2026-08-14,bulky,3,4,true,2026-08-30,,,,,,14327550248,,,4,4800,905878326600409082,,false,,,,,,
100189,web,,,,,2026-12-05,missed bin,3,27,true,2026-12-06,,,,,,72304150240,refuse,2026-12-05,,,,,false,,,,,,
100190,web,,,,,2026-06-28,pothole,3,56,true,2026-07-11,12560462,113,true,,,,,,,,,,false,389747,252769,,,,
100191,web,,,,,2026-02-04,missed bin,3,38,true,2026-02-23,,,,,,25038007937,refuse,2026-02-04,,,,,false,,,,,,
100192,web,,,,,2026-11-26,fly-tip,3,27,false,,52577420,,,,,,,,,,,"tyres, oil",true,404894,231299,,,,
100193,web,,,,,2026-02-23,lighting,3,7,true,2026-03-17,21745026,,,1,flickering,,,,,,,,false,422873,238723,,,,
100194,web,,,,,2026-11-10,missed bin,3,28,true,2026-11-11,,,,,,94482731232,refuse,2026-11-10,,,,,false,,,,,,
100195,email,,,,,2026-05-18,pothole,2,50,true,2026-05-19,33328676,132,true,,,,,,,,,,false,397621,233664,,,,
100196,web,,,,"Reported 3 times, and told it was ""in hand""",2026-12-04,pothole,3,43,false,,63477282,142,false,,,,,,,,,,false,416697,239116,,,,
100197,email,,,,,2026-03-01,pothole,3,55,true,2026-03-18,28594317,47,true,,,,,,,,,,false,437623,219856,,,,
100198,web,,,,,2026-08-29,missed bin,3,59,true,2026-09-20,,,,,,14193044184,garden,2026-08-29,,,,,false,,,,,,
100199,web,Resident 42237,resident83553@example.org,,,2026-08-25,bulky,3,42,false,,,,,,,12969801288,,,5,6000,129177499702971515,,false,,,,,,
