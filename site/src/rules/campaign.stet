// The shifts that make up the campaign, from easiest to hardest.
import ./level { Level }
import ./orders { Orders }
import ./parts { Model }
import ./plan { Plan, floor, overhead }

pub data Chapter { key title: Text, levels: List<Level> }

pub const chapters: List<Chapter> = [
  Chapter { title: "Apprentice", levels: apprentice },
  Chapter { title: "Mechanic", levels: mechanic },
  Chapter { title: "Foreman", levels: foreman },
]

pub const levels: List<Level> = apprentice + mechanic + foreman

const apprentice: List<Level> = [
  Level {
    name: "First Date",
    note: "Advance A and B until the limousine hangs over its V12 on the yellow stretch. Then drive the car to the exit.",
    par: 5,
    plan: Plan(
      [
        overhead(0, 0, "EESSWWNN", "L......."),
        floor(2, 0, "SSEENNWW", ".......L"),
      ],
      [(2, 2)],
    ),
  },
  Level {
    name: "Mind the Tractor",
    note: "The bolts aren't fussy. Whatever stops above an engine is joined to it, so keep the tractor engine away from the limousine.",
    par: 7,
    plan: Plan(
      [
        overhead(0, 0, "EESSWWNN", ".T..L..."),
        floor(2, 0, "SSEENNWW", ".....TL."),
      ],
      [(2, 2)],
    ),
  },
  Level {
    name: "Convoy",
    note: "While a car couples two loops, one move drives both. Line up the next pair behind it, and they ride for free.",
    par: 10,
    plan: Plan(
      [overhead(0, 0, "EESSSWWNNN", ".V...B...R"), floor(2, 0, "SSSEENNNWW", ".....R.V.B")],
      [(2, 3)],
    ),
  },
  Level {
    name: "Level Crossing",
    note: "On a red square the loops only cross. A car that is bolted there can never move again.",
    par: 14,
    plan: Plan(
      [overhead(0, 1, "SSEEENNWWW", ".V..T.R..."), floor(1, 0, "SSSEEENNNWWW", "R..V......T.")],
      [(3, 3)],
    ),
  },
  Level {
    name: "Spare Part",
    note: "Nobody ordered a tractor today. Its engine will just keep going round, getting in the way.",
    par: 18,
    plan: Plan(
      [overhead(0, 0, "EESSSWWNNN", "B..R....L."), floor(2, 0, "SSSEENNNWW", "..RL.B...T")],
      [(2, 3)],
    ),
  },
  Level {
    name: "Two-Way Street",
    note: "These loops meet twice. A car on one stretch also drags parts into the other.",
    par: 19,
    plan: Plan(
      [overhead(0, 0, "EEEESSWWWWNN", "..R....L.T.V"), floor(2, 0, "EEEESSWWWWNN", "..TR...V...L")],
      [(4, 0), (2, 2)],
    ),
  },
]

pub const mechanic: List<Level> = [
  Level {
    name: "The Middleman",
    note: "One belt serves two rails. With a car on each side, a single move drives all three loops.",
    par: 12,
    plan: Plan(
      [
        overhead(0, 0, "EESSWWNN", ".T......"),
        floor(2, 0, "SSEENNWW", "L..BT..."),
        overhead(4, 0, "EESSWWNN", "LB......"),
      ],
      [(2, 2), (4, 0)],
    ),
  },
  Level {
    name: "Double Dealer",
    note: "One rail, two belts. Each body can only meet the engines that come its way.",
    par: 19,
    plan: Plan(
      [
        floor(0, 0, "EESSSWWNNN", ".V........"),
        overhead(2, 0, "SSSEENNNWW", "TB...V..R."),
        floor(4, 1, "EESSWWNN", "B.R..T.."),
      ],
      [(2, 3), (4, 1)],
    ),
  },
  Level {
    name: "Early Exit",
    note: "One exit comes before the end of its stretch. Don't let a pair meet after it.",
    par: 21,
    plan: Plan(
      [
        overhead(0, 0, "EESSSWWNNN", ".L.......R"),
        floor(2, 0, "SSSEENNNWW", ".R..L..T.V"),
        overhead(4, 0, "EESSWWNN", "...T..V."),
      ],
      [(2, 2), (4, 0)],
    ),
  },
  Level {
    name: "Three Doors",
    note: "Three stretches, three exits, and hardly a move to spare.",
    par: 19,
    plan: Plan(
      [
        floor(4, 0, "SSEENNWW", "B.R....."),
        overhead(1, 2, "EEEESSWWWWNN", "VLR.T..B...."),
        floor(0, 2, "EEESSWWWNN", "....T..V.L"),
      ],
      [(5, 2), (3, 2), (1, 4)],
    ),
  },
  Level {
    name: "The Knot",
    note: "Short stretches, a crossing, and a spare tractor engine. What could go wrong?",
    par: 21,
    plan: Plan(
      [
        overhead(3, 0, "EESSWWNN", "R....L.B"),
        floor(2, 1, "EEESSSWWWNNN", "B..VL.T.B..R"),
        overhead(0, 2, "SSEENNWW", ".V...B.."),
      ],
      [(5, 2), (2, 2)],
    ),
  },
  Level {
    name: "Basket Weave",
    note: "Six cars, and every one of them has to pass through rail B.",
    par: 27,
    plan: Plan(
      [
        floor(4, 0, "SSSEENNNWW", ".T...R.BR."),
        overhead(2, 0, "SSSEEENNNWWW", "R..LT....VBR"),
        floor(0, 0, "EESSSWWNNN", "....L..V.."),
      ],
      [(5, 3), (4, 0), (2, 3)],
    ),
  },
]

const foreman: List<Level> = [
  Level {
    name: "The Customer Is Right",
    note: "Today the colors don't all match. Read the order sheet before you bolt anything.",
    par: 16,
    plan: Plan(
      [overhead(0, 0, "EEEESSWWWWNN", "T...B......V"), floor(2, 0, "EEEESSWWWWNN", "VR.......L..")],
      [(4, 0), (2, 2)],
    ),
    orders: Orders {
      specials: [Model { body: :tractor, engine: :rocket }, Model { body: :bubble, engine: :v12 }],
    },
  },
  Level {
    name: "Full Steam",
    note: "Four loops in a row. Couple them all, and the whole factory moves as one.",
    par: 15,
    plan: Plan(
      [
        overhead(0, 1, "ESSSWNNN", "....R..."),
        floor(1, 1, "SSSEENNNWW", "T....R...V"),
        overhead(3, 0, "EEESSWWWNN", "....L.VT.."),
        floor(4, 2, "SSEENNWW", "......L."),
      ],
      [(1, 4), (3, 1), (4, 2)],
    ),
  },
  Level {
    name: "Musical Chairs",
    note: "Everybody wants the engine from next door. Still, nobody wants the tractor engine.",
    par: 21,
    plan: Plan(
      [
        floor(0, 0, "EESSSWWNNN", ".T....VR.."),
        overhead(2, 0, "SSSEENNNWW", "...B.LV..R"),
        floor(4, 1, "EESSWWNN", "...B.L.."),
      ],
      [(2, 3), (4, 1)],
    ),
    orders: Orders {
      specials: [
        Model { body: :limousine, engine: :clockwork },
        Model { body: :bubble, engine: :rocket },
        Model { body: :racer, engine: :battery },
        Model { body: :van, engine: :v12 },
      ],
    },
  },
  Level {
    name: "Wedding Season",
    note: "Two limousines are wanted by noon, and a tractor for the honeymoon.",
    par: 21,
    plan: Plan(
      [
        overhead(0, 1, "SSSEENNNWW", "..RL......"),
        floor(4, 1, "ESSWNN", "...L.T"),
        overhead(3, 0, "EESSSWWNNN", "V...L.T..."),
        floor(1, 1, "SSSEENNNWW", "...R.L.V.."),
      ],
      [(2, 4), (1, 1), (4, 3), (3, 1)],
    ),
  },
  Level {
    name: "County Fair",
    note: "Three special orders, for the strangest race of the year.",
    par: 28,
    plan: Plan(
      [
        overhead(3, 0, "EEESSWWWNN", "...R......"),
        floor(2, 2, "SSEEEENNWWWW", "....T.R.V..."),
        overhead(0, 1, "EESSWWNN", ".VLBT..."),
        floor(0, 0, "ESSSWNNN", "....L.B."),
      ],
      [(3, 2), (2, 3), (0, 1)],
    ),
    orders: Orders {
      specials: [
        Model { body: :van, engine: :rocket },
        Model { body: :racer, engine: :diesel },
        Model { body: :tractor, engine: :battery },
      ],
    },
  },
  Level {
    name: "Grand Opening",
    note: "Four loops in a ring, six cars, and one tractor engine too many. The mayor is watching.",
    par: 26,
    plan: Plan(
      [
        overhead(0, 0, "SEEEENWWWW", ".........T"),
        floor(0, 1, "EESSSWWNNN", "RB....VTLL"),
        overhead(2, 2, "SSEEENNWWW", ".L.L..RB.V"),
        floor(4, 0, "EESSWWNN", "....T..."),
      ],
      [(2, 1), (4, 0), (2, 4), (4, 2)],
    ),
  },
]

// It's none for the last level, and for one that isn't in the campaign.
pub fn level_after(level: Level) -> Level? {
  levels.get((try levels.find_where(other => other.id() == level.id())) + 1)
}
