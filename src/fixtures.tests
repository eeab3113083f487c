// The dictionaries and files that the tests of several modules use.
pub const example_dictionary: Str = embed "../examples/site.dict"
pub const clean_file: [u8] = embed "../examples/clean.ags"

// The example dictionary with shorter keys and fewer columns, for files that a test writes out.
pub const short_dictionary = """
  group LOCA
    key LOCA_ID
    depth LOCA_FDEP
    title Location
    show LOCA_FDEP Depth
  group GEOL
    parent LOCA
    key LOCA_ID GEOL_TOP GEOL_BASE
    layers GEOL_TOP GEOL_BASE
    title Soil layers
    show GEOL_TOP Top
    show GEOL_BASE Base
  group SAMP
    parent LOCA
    key LOCA_ID SAMP_TOP SAMP_REF
    extent SAMP_TOP SAMP_BASE
    title Samples
    show SAMP_TOP Top
    show SAMP_BASE Base
  group LNMC
    parent SAMP
    key LOCA_ID SAMP_TOP SAMP_REF SPEC_DPTH
    extent SPEC_DPTH
  group PROJ
    key PROJ_ID
  """

// In shorthand, for `short_dictionary`. It has seven faults, and none is on a row of BH2.
pub const three_boreholes = """
  GROUP|LOCA
  HEADING|LOCA_ID|LOCA_FDEP
  UNIT||m
  TYPE|ID|2DP
  DATA|BH1|12.00
  DATA|BH10|6.00
  DATA|BH2|5.00

  GROUP|GEOL
  HEADING|LOCA_ID|GEOL_TOP|GEOL_BASE
  UNIT||m|m
  TYPE|ID|2DP|2DP
  DATA|BH1|0.00|4.2
  DATA|BH10|0.00|2.00
  DATA|BH1|4.20|11.00
  DATA|BH10|2.50|6.00
  DATA|BH2|0.00|5.00
  DATA|bh1|11.00|12.00

  GROUP|SAMP
  HEADING|LOCA_ID|SAMP_TOP|SAMP_REF|SAMP_BASE
  UNIT||m||m
  TYPE|ID|2DP|X|2DP
  DATA|BH1|1.00|1|1.45
  DATA|BH10|7.00|1|
  DATA|BH2|2.00|1|

  GROUP|LNMC
  HEADING|LOCA_ID|SAMP_TOP|SAMP_REF|SPEC_DPTH|LNMC_MC
  UNIT||m||m|%
  TYPE|ID|2DP|X|2DP|2SF
  DATA|BH1|1.00|1|1.10|21.4
  DATA|BH1|1.00|2|1.00|19
  DATA|BH2|2.00|1|2.00|33
  """

// Entries to build a dictionary from. Neither has a depth setting.
pub const loca_entry = """
  group LOCA
    key LOCA_ID
    title Location
    show LOCA_FDEP Depth

  """

pub const geol_entry = """
  group GEOL
    parent LOCA
    key LOCA_ID GEOL_TOP
    title Soil layers
    show GEOL_TOP Top
    show GEOL_DESC Soil

  """
