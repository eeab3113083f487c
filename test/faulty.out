Faults
  line 11: GEOL_BASE "4.2" isn't a number with 2 decimal places
  line 13: no parent: no LOCA row has LOCA_ID "BH7"
  line 19: duplicate of line 21: both have LOCA_ID "BH1", SAMP_TOP "1.00", SAMP_REF "1", SAMP_TYPE "U", SAMP_ID ""
  line 21: duplicate of line 19: both have LOCA_ID "BH1", SAMP_TOP "1.00", SAMP_REF "1", SAMP_TYPE "U", SAMP_ID ""

Borehole BH1
  Location
    Line  Depth    Ground level  Type
       5  12.00 m  23.40 m       CP
  Soil layers
    Line  Top     Base     Description
!     11  0.00 m  4.2 m    Firm CLAY    FAULTY
      12  4.20 m  12.00 m  Weak CHALK
  Samples
    Line  Top     Reference  Type
!     19  1.00 m  1          U     FAULTY
      20  1.00 m  2          D
!     21  1.00 m  1          U     FAULTY

Rows that match no borehole
  Soil layers
    Line  Top     Base    Description
!     13  0.00 m  0.30 m  TOPSOIL      FAULTY

Not checked: the standard dictionary, pick lists, record links and file attachments.
4 faults found.
