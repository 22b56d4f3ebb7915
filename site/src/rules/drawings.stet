// The master plumber's drawings, which show each staircase with one way to plumb it. sketch.stet
// has the key.

pub const kitchen = """
  @   @   ~   .   .   .   .   .   .   .   .   .   .   .   .   .   .   .   .   .   .
  @   @   U14 .   .   .   .   .   .   .   .   .   .   .   .   .   .   .   .   .   .
  .   .   <2  .   .   .   .   .   .   .   .   .   .   .   .   .   .   .   .   .   .
  .   U6  >   >   <2  .   .   .   .   .   .   .   .   .   .   .   .   .   .   .   .
  .   .   .   U6  >   >   <2  .   .   .   .   .   .   .   .   .   .   .   .   .   .
  #   b1  g   .   .   U6  >   >   <2  .   .   .   .   .   .   .   .   .   .   .   .
  #   #   #   b2  g   .   .   U6  >   >   <2  .   .   .   .   .   .   .   .   .   .
  #   #   #   #   #   b3  g   .   .   U6  >   >   <2  .   .   .   .   .   .   .   .
  #   #   #   #   #   #   #   b4  g   .   .   U6  >   >   <2  .   .   .   .   .   .
  #   #   #   #   #   #   #   #   #   b5  g   .   .   U6  >   >   <2  .   .   .   .
  #   #   #   #   #   #   #   #   #   #   #   b6  g   .   .   U6  >   >   <2  .   .
  #   #   #   #   #   #   #   #   #   #   #   #   #   b7  g   .   .   U6  >   .   .
  #   #   #   #   #   #   #   #   #   #   #   #   #   #   #   b8  g   .   .   .   .
  #   #   #   #   #   #   #   #   #   #   #   #   #   #   #   #   #   b9  g   .   .
  """

pub const scullery = """
  .   .   .   .   .   .   .   .   .   .   .   .   .   .   .   .   .   .   ~   @   @
  .   .   .   .   .   .   .   .   .   .   .   .   .   .   .   .   .   .   .   @   @
  .   .   .   .   .   .   .   .   .   .   .   .   .   .   .   .   .   .   5>  .   .
  .   .   .   .   .   .   .   .   .   .   .   .   .   .   .   .   5>  <   <   .   .
  .   .   .   .   .   .   .   .   .   .   .   .   .   .   5>  <   <   .   .   .   .
  .   .   .   .   .   .   .   .   .   .   .   .   5>  <   <   .   .   .   g   b1  #
  .   .   .   .   .   .   .   .   .   .   5>  <   <   .   .   .   g   b2  #   #   #
  .   .   .   .   .   .   .   .   5>  <   <   .   .   .   g   b3  #   #   #   #   #
  .   .   .   .   .   .   5>  <   <   .   .   .   g   b4  #   #   #   #   #   #   #
  .   .   .   .   5>  <   <   .   .   .   g   b5  #   #   #   #   #   #   #   #   #
  .   .   5>  <   <   .   .   .   g   b6  #   #   #   #   #   #   #   #   #   #   #
  .   .   <   .   .   .   g   b7  #   #   #   #   #   #   #   #   #   #   #   #   #
  .   .   .   .   g   b8  #   #   #   #   #   #   #   #   #   #   #   #   #   #   #
  .   .   g   b9  #   #   #   #   #   #   #   #   #   #   #   #   #   #   #   #   #
  """

pub const library = """
  .   .   .   .   .   @   @   ~   .   .   .   .   .   .   .   .   .   .   .   .   .
  .   .   .   .   .   @   @   U14 .   .   .   .   .   .   .   .   .   .   .   .   .
  .   .   .   .   .   .   .   <6  .   .   .   .   .   .   .   .   .   .   .   .   .
  .   .   .   .   2>  <   <   >   >   <2  .   .   .   .   .   .   .   .   .   .   .
  .   .   2>  <   <   U8  .   .   U8  >   >   <2  .   .   .   .   .   .   .   .   .
  .   U8  <   U8  .   .   .   .   .   .   U8  >   >   <2  .   .   .   .   .   .   .
  .   .   .   .   .   .   .   .   .   .   .   .   U8  >   >   <2  .   .   .   .   .
  .   .   .   .   .   b1  g   .   .   .   .   .   .   .   U8  >   >   <2  .   .   .
  .   .   .   b3  g   #   #   g   b2  .   .   .   .   .   .   .   U8  >   U8  .   .
  .   b5  g   #   #   #   #   #   #   g   b4  .   .   .   .   .   .   .   .   .   .
  .   #   #   #   #   #   #   #   #   #   #   g   b6  .   .   .   .   .   .   .   .
  #   #   #   #   #   #   #   #   #   #   #   #   #   g   b7  .   .   .   .   .   .
  #   #   #   #   #   #   #   #   #   #   #   #   #   #   #   g   b8  .   .   .   .
  #   #   #   #   #   #   #   #   #   #   #   #   #   #   #   #   #   g   b9  .   .
  """

pub const chapel = """
  @   @   ~   .   .   .   .   .   .   .   .   .   .   .   .   .   .   .   .   .   .
  @   @   U14 .   .   .   .   .   .   .   .   .   .   .   .   .   .   .   .   .   .
  .   .   <4  .   .   .   .   .   .   .   .   .   .   .   .   .   .   .   .   .   .
  .   U12 >   >   >   >   <4  .   .   .   .   .   .   .   .   .   .   .   .   .   .
  .   .   .   .   .   U12 >   >   >   >   <4  .   .   .   .   .   .   .   .   .   .
  .   :>  >   .   .   .   .   .   .   U12 >   >   >   >   <4  .   .   .   .   .   .
  .   .   .   .   .   :>  >   .   .   .   .   .   .   U12 >   >   >   >   .   .   .
  .   .   .   .   .   .   .   .   .   :>  >   .   .   .   .   .   .   U6  <   .   .
  .   .   .   .   .   .   .   .   .   .   .   .   .   :>  >   .   .   .   .   .   .
  #   b1  g   .   .   .   .   .   .   .   .   .   .   .   .   .   .   b9  g   #   #
  #   #   #   b2  g   .   .   .   .   .   .   .   .   .   .   b8  g   #   #   #   #
  #   #   #   #   #   b3  g   .   .   .   .   .   .   b7  g   #   #   #   #   #   #
  #   #   #   #   #   #   #   b4  g   .   .   b6  g   #   #   #   #   #   #   #   #
  #   #   #   #   #   #   #   #   #   b5  g   #   #   #   #   #   #   #   #   #   #
  """

pub const attic = """
  .   .   .   .   .   .   .   .   .   .   .   .   .   .   .   .   .   .   ~   @   @
  .   .   .   .   .   .   .   .   .   .   .   .   .   .   .   .   .   6>  <   @   @
  .   .   .   .   .   .   .   .   .   .   .   6>  <   <   <   <   <   <   .   .   .
  .   .   .   .   .   6>  <   <   <   <   <   <   .   .   .   .   .   .   .   .   .
  .   .   <   <   <   <   2>  .   .   .   .   .   .   .   .   .   .   .   .   .   .
  .   .   .   .   <   <:  <   .   .   .   .   .   .   .   .   .   .   .   .   .   .
  #   #   .   .   .   .   .   .   .   .   .   .   2>  .   .   .   .   .   .   .   .
  #   #   g   b9  .   .   .   .   .   .   <   <:  <   .   .   .   .   .   .   .   .
  #   #   #   #   g   b8  g   b7  .   .   .   .   .   .   .   .   .   .   2>  .   .
  #   #   #   #   #   #   #   #   .   .   .   .   .   .   .   .   <   <:  <   .   .
  #   #   #   #   #   #   #   #   g   b6  .   .   .   .   .   .   .   .   .   .   .
  #   #   #   #   #   #   #   #   #   #   g   b5  g   b4  .   .   .   .   .   .   .
  #   #   #   #   #   #   #   #   #   #   #   #   #   #   g   b3  .   .   .   .   .
  #   #   #   #   #   #   #   #   #   #   #   #   #   #   #   #   g   b2  g   b1  .
  """

pub const armory = """
  @   @   ~   .   .   .   .   .   .   .   .   .   .   .   .   .   .   .   .   .   .
  @   @   U14 .   .   .   .   .   .   .   .   .   .   .   .   .   .   .   .   .   .
  .   .   <2  .   .   .   .   .   .   .   .   .   .   .   .   .   .   .   .   .   .
  .   U6  >   :>  >   >   >   >   >   >   >   .   .   .   .   .   .   .   .   .   .
  .   .   .   :>  >   >   >   .   .   .   .   .   .   .   .   .   .   .   .   .   .
  .   .   .   .   .   .   .   .   .   .   .   .   .   .   .   .   .   .   .   .   .
  .   .   .   :>  >   .   .   :>  >   .   .   :>  >   >   >   .   .   .   .   .   .
  #   b1  g   U6  .   U6  .   U6  .   U6  .   .   .   .   .   .   .   .   .   .   .
  #   #   #   .   .   .   .   .   .   .   .   :>  >   .   .   :>  >   .   .   .   .
  #   #   #   b2  g   b3  g   .   .   .   .   U6  .   U6  .   U6  .   U6  .   .   .
  #   #   #   #   #   #   #   b4  g   b5  g   .   .   .   .   .   .   .   .   .   .
  #   #   #   #   #   #   #   #   #   #   #   .   .   .   .   .   .   .   .   .   .
  #   #   #   #   #   #   #   #   #   #   #   b6  g   b7  g   .   .   .   .   .   .
  #   #   #   #   #   #   #   #   #   #   #   #   #   #   #   b8  g   b9  g   .   .
  """

pub const gallery = """
  .   .   .   .   .   .   .   .   .   .   .   .   .   .   .   .   .   .   ~   @   @
  .   .   .   .   .   .   .   .   .   .   .   .   .   .   .   .   .   .   U14 @   @
  .   .   .   .   .   .   .   .   .   .   .   .   .   .   .   .   .   6>  <   .   .
  .   .   .   .   .   .   .   .   .   .   .   6>  <   <   <   <   <   <   .   .   .
  .   .   .   .   .   .   .   <   <   <   <   <   .   .   .   .   .   .   U18 .   .
  .   .   .   .   .   .   .   .   .   .   .   .   .   .   .   .   .   .   6>  .   .
  .   .   .   .   .   .   .   .   .   .   .   .   U18 .   .   .   <   <:  <   .   .
  .   .   .   .   .   .   .   .   .   .   .   .   6>  .   .   .   .   .   .   .   .
  .   .   .   .   .   .   U18 .   .   .   <   <:  <   .   .   .   g   b2  g   b1  #
  .   .   .   .   .   .   6>  .   .   .   .   .   .   .   g   b3  #   #   #   #   #
  .   .   .   .   <   <:  <   .   .   .   g   b5  g   b4  #   #   #   #   #   #   #
  .   .   .   .   .   .   .   .   g   b6  #   #   #   #   #   #   #   #   #   #   #
  .   .   .   .   g   b8  g   b7  #   #   #   #   #   #   #   #   #   #   #   #   #
  .   .   g   b9  #   #   #   #   #   #   #   #   #   #   #   #   #   #   #   #   #
  """

pub const tower = """
  @   @   ~   .   .   .   .   .   .   .   .   .   .   .   .   .   .   .   .   .   .
  @   @   U18 .   .   .   .   .   .   .   .   .   .   .   .   .   .   .   .   .   .
  .   .   <2  .   .   .   .   .   .   .   .   .   .   .   .   .   .   .   .   .   .
  .   U6  >   >   <3  .   .   .   .   .   .   .   .   .   .   .   .   .   .   .   .
  .   .   .   U6  >   >   <2  .   .   .   .   .   .   .   .   .   .   .   .   .   .
  #   .   .   .   .   U6  >   >   <3  .   .   .   .   .   .   .   .   .   .   .   .
  #   b6  g   b1  g   .   .   U6  >   >   <2  .   .   .   .   .   .   .   .   .   .
  #   #   #   #   #   b7  g   .   .   U6  >   >   <3  .   .   .   .   .   .   .   .
  #   #   #   #   #   #   #   b2  g   .   .   U6  >   >   <2  .   .   .   .   .   .
  #   #   #   #   #   #   #   #   #   b8  g   .   .   U6  >   >   <3  .   .   .   .
  #   #   #   #   #   #   #   #   #   #   #   b3  g   .   .   U6  >   >   <3  .   .
  #   #   #   #   #   #   #   #   #   #   #   #   #   b9  g   .   .   U6  >   .   .
  #   #   #   #   #   #   #   #   #   #   #   #   #   #   #   b4  g   .   .   .   .
  #   #   #   #   #   #   #   #   #   #   #   #   #   #   #   #   #   b5  g   .   .
  """

pub const grand = """
  .   .   .   .   .   .   .   .   @   @   ~   .   .   .   .   .   .   .   .   .   .
  .   .   .   .   .   .   .   .   @   @   U8  .   .   .   .   .   .   .   .   .   .
  .   .   .   .   .   .   .   .   .   .   <4  .   .   .   .   .   .   .   .   .   .
  .   .   .   .   .   .   1>  <   <   <   <1  .   .   .   .   .   .   .   .   .   .
  .   .   .   .   1>  <   <   U9  .   U9  >   >   >   <1  .   .   .   .   .   .   .
  .   .   1>  <   <   U9  .   .   .   .   .   .   U9  >   >   <1  .   .   .   .   .
  .   U9  <   U9  .   .   .   .   .   .   .   .   .   .   U9  >   >   <1  .   .   .
  .   .   .   .   .   .   .   .   .   b1  g   .   .   .   .   .   U9  >   >   <1  .
  .   .   .   .   .   .   .   .   .   #   #   .   .   .   .   .   .   .   U9  .   .
  .   .   .   .   .   .   .   b2  g   #   #   g   b3  .   .   .   .   .   .   .   .
  .   .   .   .   .   b4  g   #   #   #   #   #   #   g   b5  .   .   .   .   .   .
  .   .   .   b6  g   #   #   #   #   #   #   #   #   #   #   g   b7  .   .   .   .
  .   b8  g   #   #   #   #   #   #   #   #   #   #   #   #   #   #   g   b9  .   .
  .   #   #   #   #   #   #   #   #   #   #   #   #   #   #   #   #   #   #   .   .
  """
