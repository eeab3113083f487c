"GROUP","PROJ"
"HEADING","PROJ_ID","PROJ_NAME"
"UNIT","",""
"TYPE","ID","X"
"DATA","P104","Mill Lane footbridge"

"GROUP","LOCA"
"HEADING","LOCA_ID","LOCA_TYPE","LOCA_GL","LOCA_FDEP","LOCA_STAR"
"UNIT","","","m","m","yyyy-mm-dd"
"TYPE","ID","PA","2DP","2DP","DT"
"DATA","BH1","CP","23.40","12.00","2026-03-05"
"DATA","BH2","CP","22.85","6.50","2026-03-06"

"GROUP","GEOL"
"HEADING","LOCA_ID","GEOL_TOP","GEOL_BASE","GEOL_DESC"
"UNIT","","m","m",""
"TYPE","ID","2DP","2DP","X"
"DATA","BH1","0.00","0.30","TOPSOIL"
"DATA","BH1","0.30","4.20","Firm brown, sandy CLAY"
"DATA","BH1","4.20","12.00","Weak white CHALK"
"DATA","BH2","0.00","6.50","MADE GROUND with 6"" cobbles"

"GROUP","SAMP"
"HEADING","LOCA_ID","SAMP_TOP","SAMP_REF","SAMP_TYPE","SAMP_ID"
"UNIT","","m","","",""
"TYPE","ID","2DP","X","PA","ID"
"DATA","BH1","1.00","1","U",""
"DATA","BH1","1.00","2","D",""

"GROUP","LNMC"
"HEADING","LOCA_ID","SAMP_TOP","SAMP_REF","SAMP_TYPE","SAMP_ID","SPEC_REF","SPEC_DPTH","LNMC_MC"
"UNIT","","m","","","","","m","%"
"TYPE","ID","2DP","X","PA","ID","X","2DP","2SF"
"DATA","BH1","1.00","1","U","","A","1.10","20"
"DATA","BH1","1.00","2","D","","A","1.00","9.0"
