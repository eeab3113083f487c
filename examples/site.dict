# The groups of a simple investigation. Add an entry for any other group that your files have.

group LOCA
  key LOCA_ID
  depth LOCA_FDEP
  title Location
  show LOCA_FDEP Depth
  show LOCA_GL Ground level
  show LOCA_TYPE Type

group GEOL
  parent LOCA
  key LOCA_ID GEOL_TOP GEOL_BASE
  layers GEOL_TOP GEOL_BASE
  title Soil layers
  show GEOL_TOP Top
  show GEOL_BASE Base
  show GEOL_DESC Description

group SAMP
  parent LOCA
  key LOCA_ID SAMP_TOP SAMP_REF SAMP_TYPE SAMP_ID
  extent SAMP_TOP SAMP_BASE
  title Samples
  show SAMP_TOP Top
  show SAMP_REF Reference
  show SAMP_TYPE Type

# Moisture content tests
group LNMC
  parent SAMP
  key LOCA_ID SAMP_TOP SAMP_REF SAMP_TYPE SAMP_ID SPEC_REF SPEC_DPTH
  extent SPEC_DPTH

group PROJ
  key PROJ_ID
group TRAN
  key TRAN_ISNO
group ABBR
  key ABBR_HDNG ABBR_CODE
group TYPE
  key TYPE_TYPE
group UNIT
  key UNIT_UNIT
