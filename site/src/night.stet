// The fires of one night, from dusk until dawn.
import ./fire { Fire }
import ./kettle { Kettle }

pub const night_fires: List<Fire> = [
  Fire(
    "First Poke",
    "Drag a log one notch sideways. The kettle wants level wood under both feet, and an ember in the dip between.",
    """
      ..==..==.
      .===.===.
      ..=***=..
      """,
    "g3<",
  ),
  Fire(
    "Ashes to Ashes",
    "Each poke lets the fire take a step. Embers that touch burn each other to ash, and whatever they held up drops. Those two dark ones are about to go.",
    """
      .....===.
      .==...++.
      .===*===.
      """,
    "b2>",
  ),
  Fire(
    "Carry the Flame",
    "Wood catches where it touches both an ember and the air. A burning log can bring the fire to it.",
    """
      ..==.==..
      .=====*=.
      .==..=**.
      """,
    "b2> f1<",
  ),
  Fire(
    "Feed the Prop",
    "One side is too high. Push what holds it up into the fire.",
    """
      ....===..
      .==.==...
      ====***..
      """,
    "e2> f2>",
    kettle: Kettle { left: 2, right: 4 },
  ),
  Fire(
    "Overhang",
    "One section is enough to hold up a whole log. It falls only when nothing is under any of it.",
    """
      ..====...
      .==..===.
      ..**=====
      """,
    "c3< b3<",
  ),
  Fire(
    "The Big Kettle",
    "A log that burns through splits in two. A lone ember never burns down, so it can wait for its moment.",
    """
      .==..===.
      ..======.
      ..=*.=...
      """,
    "c1> b3> f3>",
    kettle: Kettle { left: 3, right: 6 },
  ),
  Fire(
    "Stepping Down",
    "A log may be burning at one end, so long as it's sound under the kettle's foot.",
    """
      ..====...
      .==.==...
      .=*=====.
      """,
    "e2> c3< b3<",
  ),
  Fire(
    "A Breath of Air",
    "Wood that's shut in on every side can't catch. Uncover it, and it will.",
    """
      ...====..
      ..===.===
      .=====*=.
      """,
    "c2< d3> e3>",
  ),
  Fire(
    "All Fall Down",
    "Line up the top of the heap while the bottom burns away.",
    """
      ..===.==.
      =======..
      ..=*===..
      .=**=....
      """,
    "b1< c4< g4<",
  ),
  Fire(
    "Slow Fuse",
    "An ember with no air keeps its heat. Under cover, it can travel a long way.",
    """
      ..==..==.
      =======..
      ==**..===
      """,
    "c3> a1> b1> c1>",
    kettle: Kettle { left: 4, right: 6 },
  ),
  Fire(
    "The Chimney",
    "Burn a shaft through the middle of the long log, and spare the wood on either side.",
    """
      ..===....
      ..===.==.
      .=======.
      ..*=.===.
      """,
    "c3< c1> g3< c4<",
  ),
  Fire(
    "Tea for Six",
    "Covering wood is as useful as baring it.",
    """
      .====.==.
      .===..==.
      .==*===..
      """,
    "g2< b2< g3> a2>",
    kettle: Kettle { left: 2, right: 5 },
  ),
  Fire(
    "Log Cabin",
    "Think about which wood will still be sound when the rest has gone.",
    """
      ....==...
      .==.====.
      ..=====*.
      ..==..=*=
      """,
    "c2< g1< b3> e4>",
  ),
  Fire(
    "The Long Way Round",
    "The log on top has the furthest to go.",
    """
      ..==.....
      ..===.==.
      ..======.
      ..=.==*..
      """,
    "c4> d4> e1< e4> c3<",
  ),
  Fire(
    "Ridgepole",
    "A single section of sound wood can be a support.",
    """
      ....==...
      .=======.
      ..===..==
      ==.==*==.
      """,
    "d1< c2< b3< e4> b2>",
  ),
  Fire(
    "Landslide",
    "Choose where the long logs break.",
    """
      ..=====..
      ..====...
      ====..==.
      ..***====
      """,
    "a2> c3< b3> b2> c4<",
    kettle: Kettle { left: 4, right: 6 },
  ),
  Fire(
    "The Leaning Tower",
    "The fire has five floors to climb, and not all of them should burn.",
    """
      ...==....
      .======..
      ...====..
      ======...
      .**====..
      """,
    "d5< a2> d3> d2> b4>",
  ),
  Fire(
    "First Light",
    "One last pot before the sun is up. You know all that there is to know.",
    """
      ....===..
      ...=====.
      ======...
      .====.=*=
      """,
    "b1< g1< e4> a1> b1< d3<",
  ),
]
