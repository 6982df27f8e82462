// The band's tunes. Each line of a song is four bars, and comes to rest on a long note that another
// instrument can answer. Two more bars bring the tune home.
import ./tune { read }

// The serenades have two lines, and their highest note is in the second.
pub const only_an_inch = read(:d, :waltz, """
  I g-C-D- | I E---DC | I E-D-C- | V D-----
  V b-D-F- | V A---GF | V F-E-D- | I E-----
  V G-F-b- | I C-----
  """)

pub const ungrateful_dove = read(:a, :waltz, """
  I E--FE- | I C-g-C- | IV a--CF- | I E-----
  I7 E--FG- | IV A---F- | V D--EF- | I G-----
  V F-D-b- | I C-----
  """)

pub const four_walls = read(:b_flat, :waltz, """
  I C-C-C- | vi C--ba- | ii D-D-C- | V b-----
  IV F-F-F- | I G---E- | II D--Ca- | V D-----
  V g-a-b- | I C-----
  """)

pub const lie_to_me_slower = read(:c, :waltz, """
  I G---FE | V F---ED | I E---DC | V g-----
  I C-E-G- | ii A---FD | V b-D-F- | I E-----
  V D--ED- | I C-----
  """)

pub const horse_knows = read(:g, :corrido, """
  I g-CCC-E- | I G-E-C-E- | V D-DED-b- | V g-------
  V g-bbb-D- | IV F-A---F- | V G-F-E-D- | I E-------
  V DEF-a-b- | I C-------
  """)

pub const little_green_lime = read(:d, :son, """
  I EEEE-C | V DDDD-b | I CDEG-E | V D-----
  IV FFFF-E | ii DEFA-- | V GFED-F | I E-----
  V DEDgab | I C-----
  """)

pub const perfectly_well = read(:c, :corrido, """
  I C--CE-C- | IV a--aC-a- | I g-C-E-DC | V D-------
  I E--EG-E- | IV A---G-F- | I E-G-E-C- | V D-------
  V F-E-D-b- | I C-------
  """)

pub const moon = read(:g, :waltz, """
  I G---E- | I C-DEFE | V D---b- | V g-----
  V F---D- | V B---AG | V F-GFED | I E-----
  V D-g-b- | I C-----
  """)

pub const bus_stop = read(:a, :corrido, """
  I E-D-C-g- | I e-g-C--- | V b-C-D-E- | V F-------
  V F-E-D-b- | I C-E-G--- | IV F-E-D-C- | I g-------
  V g-F-E-D- | I C-------
  """)

pub const your_mother = read(:b_flat, :son, """
  I C-gC-g | V D-gD-g | I E-DCDE | V D-----
  I E-CE-C | IV F-GA-- | V G-FD-b | I C-----
  V g--D-b | I C-----
  """)

pub const well = read(:d, :waltz, """
  I G-E-C- | IV F-C-a- | I E-C-g- | V b-----
  V g-b-D- | IV A---F- | ii F-D-a- | I g-----
  V a-b-D- | I C-----
  """)

pub const half_a_tortilla = read(:a, :son, """
  I gCEG-E | IV F-Ca-- | V gbDF-D | I E-----
  I7 gCEG-G | IV A--F-C | I E-CD-E | V D-----
  V FEDb-D | I C-----
  """)

pub const ashes_of_tuesday = read(:c, :waltz, """
  I E--DC- | vi a---C- | IV F--EC- | I g-----
  ii D--EF- | IV A---G- | II F--ED- | V G-----
  V F--ED- | I C-----
  """)

pub const sleep_then = read(:g, :son, """
  I E--g-E | I E--g-- | V F-ED-C | V b-----
  ii D--a-D | ii F--A-- | V G-Fb-D | I E-----
  V D--b-g | I C-----
  """)

pub const swallow = read(:b_flat, :waltz, """
  I gCEGE- | IV F---a- | V gbDFD- | I E-----
  I CDEFG- | II A---D- | V GFEDCb | I C-----
  V DEF-b- | I C-----
  """)

pub const other_roof = read(:d, :corrido, """
  I EgEgE-D- | vi C-a-a--- | ii FaFaF-E- | V D-------
  I GEGEG-C- | IV A---F-C- | V b-D-G-F- | I E-------
  V DgDgE-D- | I C-------
  """)

// The clients' songs have four lines, of which the last two are the refrain.
pub const long_way_round = read(:d, :waltz, """
  I g-C-E- | I E--DC- | IV a-C-F- | I E-----
  V D--EF- | V F-E-D- | II C-a-C- | V D-----
  I G---E- | I7 C-E-G- | IV A---F- | I G-----
  ii F--ED- | I E-G-E- | V D--EF- | I E-----
  V G-F-D- | I C-----
  """)

pub const before_the_roosters = read(:c, :son, """
  I C-CE-C | IV a-CF-C | I E-DC-a | I g-----
  I C-CE-G | vi E-DC-E | II D-Ca-C | V b-----
  I E--G-- | IV A-GF-A | I G-EC-E | V D-----
  I7 E--G-- | IV A-GF-D | V b-DG-F | I E-----
  V F-ED-b | I C-----
  """)

pub const no_other_window = read(:a, :waltz, """
  I E---E- | V F-E-D- | I C---g- | IV a-----
  ii D---D- | I E-D-C- | II a-C-D- | V g-----
  I C--DE- | I G---G- | IV A-G-F- | I E-----
  IV F--GA- | I G-E-C- | ii D-F-A- | V G-----
  V F-E-D- | I C-----
  """)

pub const what_the_water_left = read(:b_flat, :waltz, """
  I G-FEDC | V b---g- | V F-EDCb | I C-----
  vi a-C-E- | ii F---D- | II D-E-F- | V G-----
  IV A---A- | I G--EC- | V F--Db- | I E-----
  IV A--GF- | I G--FE- | V D-G-F- | I E-----
  V D--Cb- | I C-----
  """)
