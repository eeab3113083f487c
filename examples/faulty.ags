"GROUP","LOCA"
"HEADING","LOCA_ID","LOCA_TYPE","LOCA_GL","LOCA_FDEP"
"UNIT","","","m","m"
"TYPE","ID","PA","2DP","2DP"
"DATA","BH1","CP","23.40","12.00"

"GROUP","GEOL"
"HEADING","LOCA_ID","GEOL_TOP","GEOL_BASE","GEOL_DESC"
"UNIT","","m","m",""
"TYPE","ID","2DP","2DP","X"
"DATA","BH1","0.00","4.2","Firm CLAY"
"DATA","BH1","4.20","12.00","Weak CHALK"
"DATA","BH7","0.00","0.30","TOPSOIL"

"GROUP","SAMP"
"HEADING","LOCA_ID","SAMP_TOP","SAMP_REF","SAMP_TYPE","SAMP_ID"
"UNIT","","m","","",""
"TYPE","ID","2DP","X","PA","ID"
"DATA","BH1","1.00","1","U",""
"DATA","BH1","1.00","2","D",""
"DATA","BH1","1.00","1","U",""
