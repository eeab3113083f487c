Borehole BH1
  Location
    Line  Depth    Ground level  Type
      11  12.00 m  23.40 m       CP
  Soil layers
    Line  Top     Base     Description
      18  0.00 m  0.30 m   TOPSOIL
      19  0.30 m  4.20 m   Firm brown, sandy CLAY
      20  4.20 m  12.00 m  Weak white CHALK
  Samples
    Line  Top     Reference  Type
      27  1.00 m  1          U
      28  1.00 m  2          D

Borehole BH2
  Location
    Line  Depth   Ground level  Type
      12  6.50 m  22.85 m       CP
  Soil layers
    Line  Top     Base    Description
      21  0.00 m  6.50 m  MADE GROUND with 6" cobbles
  Samples: none

Not checked: the standard dictionary, pick lists, record links and file attachments.
No faults found.
