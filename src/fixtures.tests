// The dictionaries and files that the tests of several modules use.
pub const example_dictionary: Str = embed "../examples/site.dict"
pub const clean_file: [u8] = embed "../examples/clean.ags"

// The example dictionary with shorter keys and fewer columns, for files that a test writes out.
pub const short_dictionary = """
  group LOCA
    key LOCA_ID
    depth LOCA_FDEP
    title Location
    show LOCA_FDEP Depth
  group GEOL
    parent LOCA
    key LOCA_ID GEOL_TOP GEOL_BASE
    layers GEOL_TOP GEOL_BASE
    title Soil layers
    show GEOL_TOP Top
    show GEOL_BASE Base
  group SAMP
    parent LOCA
    key LOCA_ID SAMP_TOP SAMP_REF
    extent SAMP_TOP SAMP_BASE
    title Samples
    show SAMP_TOP Top
    show SAMP_BASE Base
  group LNMC
    parent SAMP
    key LOCA_ID SAMP_TOP SAMP_REF SPEC_DPTH
    extent SPEC_DPTH
  group PROJ
    key PROJ_ID
  """
