// The twelve visitors, in the order that they teach the garden, and the gardener's own hill.
import ./request { Request }
import ./sketch { grown, steps_from, visit_after }
import ./step { Step }

pub data Visitor {
  name: Text,
  title: Text,
  asks: Text,
  thanks: Text,
  // What there is to know before starting.
  advice: Text,
  request: Request,
  // One way to grant the request, which is only shown to a gardener who asks.
  answer: List<Step>,
}

pub const visitors: List<Visitor> = [
  something_blue,
  soft_edges,
  the_twins,
  too_much_chalk,
  a_blue_stream,
  dusk_to_dawn,
  deckchair_stripes,
  two_weddings,
  clay_remembers,
  a_change_of_heart,
  a_sailors_jersey,
  one_blue_note,
]

pub fn request_for(title: Str) -> Request {
  visitors.first_where(it => it.title == title)?.request else own_hill
}

pub const own_title = "Your own hill"

pub const own_hill = Request {
  garden: grown("""
              :P  .   .   :C
            :B  .B  .   .B  :B
          :   :B  .   .   :B  :
        :B  :   :P  .B  :C  :   :B
      #B  :B  :   :B  :B  :   :B  #B
    #B  #B  :B  :   :B  :   :B  #B  #B
    """),
}

const something_blue = Visitor {
  name: "Mrs. Alder",
  title: "Something blue",
  asks: "My granddaughter marries next summer, and she needs something blue. Could those "
    + "three lilac bushes oblige?",
  thanks: "Oh, they're bluer than the groom's eyes. I shall cry twice now.",
  advice: "Peat turns the soil below it acid, and acid makes blue. Lay your peat bed on the "
    + "tile above the labels, then let it rain until summer.",
  request: Request {
    garden: grown("""
                :P< :   :   :C>
              :B< :   :   :   :B>
            :B< :   :   :   :   :B>
          :B  :   :   :   :   :   :B
        :B  :B  :   :B  :B  :   :B  :B
      :B  :B  :   :O  :B  :   :   :B  :B
      """),
    shed: [(:peat, 1)],
    visits: [visit_after(1, "blue E4 E5 F5")],
  },
  answer: steps_from("peat D4, rain 4"),
}

const soft_edges = Visitor {
  name: "Old Tom",
  title: "Soft edges",
  asks: "Four in a row, if you would. Good and pink in the middle, and just a blush at "
    + "either end.",
  thanks: "That's the very hedge my mother had. Well done, you.",
  advice: "Plant a bush at each label. Seepage falls one row each season and thins as it "
    + "spreads, so try the chalk well above them.",
  request: Request {
    garden: grown("""
                :   .   .   :
              :O  .   .   .   :B
            :   .   .   .   .   :
          :B  .   .   .   .   .   :O
        :   .   .   .   .   .   .   :
      :O  :B  .   .   .   .   .   :   :B
      """),
    shed: [(:bush, 4), (:chalk, 1)],
    visits: [visit_after(1, "blush E3 E6, pink E4 E5")],
  },
  answer: steps_from("bush E3 E4 E5 E6, chalk B3, rain 4"),
}

const the_twins = Visitor {
  name: "Nanny Quill",
  title: "The twins",
  asks: "One twin will only have blue, and the other only pink. Keep a lilac between them, "
    + "or there'll be tears.",
  thanks: "Not one tear! You should have been a diplomat.",
  advice: "Acid and lime cancel, drop for drop. Turn on the forecast to see where each share "
    + "will go.",
  request: Request {
    garden: grown("""
                :   :   :O  :
              :B  :   .   :   :
            :   :   .   .   :   :B
          :O  :   .B  .B  .B  :   :
        :   :   .B  .B  .B  .B  :   :
      :   :B  :   .   .B  .   :   :O  :
      """),
    shed: [(:peat, 1), (:chalk, 1)],
    visits: [visit_after(1, "blue D3 E3 E4, lilac D4 F5, pink D5 E5 E6")],
  },
  answer: steps_from("peat C3, chalk C4, rain 4"),
}

const too_much_chalk = Visitor {
  name: "Dr. Okafor",
  title: "Too much chalk",
  asks: "Those old walls have turned the whole slope pink. I prescribe two blues, and one "
    + "pink left as a control.",
  thanks: "A complete recovery. I may write it up.",
  advice: "A drain swallows all that reaches it. Test the tiles with cabbage juice to find "
    + "where the lime runs thickest.",
  request: Request {
    garden: grown("""
                :   .C  .C  :
              :B  .   .   .   :B
            :   .   .   .   .   :
          :   :B  .B  .B  .B  :B  :
        :O  :   :   .   .   :   :   :
      :   :   :B  :B  :B  :B  :B  :   :O
      """),
    shed: [(:peat, 1), (:drain, 1)],
    visits: [visit_after(1, "blue D3 D4, pink D5")],
  },
  answer: steps_from("drain B3, peat C3, rain 4"),
}

const a_blue_stream = Visitor {
  name: "Wren",
  title: "A blue stream",
  asks: "I'd like a stream made of flowers, one bush wide, winding down between lilac banks.",
  thanks: "I can almost hear it babbling.",
  advice: "A terrace sends all of a tile's seepage to one side, and can share the tile with a "
    + "bush or a bed. Click it again to turn it.",
  request: Request {
    garden: grown("""
                :   .P  :   :
              :   .B  .B  :   :O
            :   :   .B  .B  :   :
          :O  :   .B  .B  :   :   :
        :   :   :   .B  .B  :   :   :
      :   :   :   :   :   :   :O  :   :
      """),
    shed: [(:terrace, 3)],
    visits: [visit_after(1, "blue B3 C3 D4, lilac B2 C4 D3")],
  },
  answer: steps_from("terrace A2 A2 B3 C3 C3, rain 4"),
}

const dusk_to_dawn = Visitor {
  name: "Madame Iris",
  title: "Dusk to dawn",
  asks: "I am painting the sky, and need it to hold still. Give me every shade in order, "
    + "along the water.",
  thanks: "Parfait! Nobody move until September.",
  advice: "Each bed and wall paints a fan below it, strong in the middle and faint at the "
    + "rim. Leave a gap between the two fans.",
  request: Request {
    garden: grown("""
                :   :B  :B  :
              :   :   :O  :   :
            .   .   .   .   .   .
          .   .   .   .   .   .   .
        .   .   .   .   .   .   .   .
      .   .B  .B  .B  .B  .B  .B  .B  .
      """),
    shed: [(:peat, 1), (:chalk, 1)],
    visits: [visit_after(1, "blue F2 F3, sky F4, lilac F5, blush F6, pink F7 F8")],
  },
  answer: steps_from("peat C1, chalk C6, rain 4"),
}

const deckchair_stripes = Visitor {
  name: "Mr. Pellow",
  title: "Deckchair stripes",
  asks: "Forty years I hired out deckchairs. Blue, pink, blue, on the slant. I do miss them.",
  thanks: "All it wants now is a seagull.",
  advice: "Side by side, acid and lime wipe each other out. Terraces can keep each in its own "
    + "lane.",
  request: Request {
    garden: grown("""
                :   :O  :O  :
              :   .   .   .   :
            .   .B  .B  .B  .   :
          .   .B  .B  .B  .   .   :B
        .   .B  .B  .B  .   .   :   :
      :   :   :   :   :   :   :B  :   :O
      """),
    shed: [(:peat, 2), (:chalk, 1), (:terrace, 6)],
    visits: [visit_after(1, "blue C2 D2 E2 C4 D4 E4, pink C3 D3 E3")],
  },
  answer: steps_from("peat B2 B4, chalk B3, terrace B2 B3 B4 C3 D3, rain 4"),
}

const two_weddings = Visitor {
  name: "Parson Vane",
  title: "Two weddings",
  asks: "I have a pink wedding next summer, and a blue one the summer after. The parish "
    + "can't afford peat, I'm afraid.",
  thanks: "Two happy couples, and not a penny spent.",
  advice: "Bushes bud afresh each spring. You can take back what you've placed at any time, "
    + "and use it somewhere else.",
  request: Request {
    garden: grown("""
                :   .P  .C  :
              :   .   .   .   :
            :O  .   .   .   .   :O
          :   :B  .   .B  .   :B  :
        :   :B  :   .B  .B  :   :B  :
      :   :   :   :   :O  :   :   :   :
      """),
    shed: [(:drain, 1), (:terrace, 3)],
    visits: [visit_after(1, "pink D4 E4 E5"), visit_after(2, "blue D4 E4 E5")],
  },
  answer: steps_from(
    "drain B2, terrace B4 C4, rain 4, trowel B2 B4 C4, drain B4, terrace B2 B2 C3 C3, rain 4"
  ),
}

const clay_remembers = Visitor {
  name: "Hana the potter",
  title: "Clay remembers",
  asks: "I'm away for two years. When I'm back, I'd love all three of my clay beds to be "
    + "the color of the sky.",
  thanks: "Clay never forgets a kindness, and nor shall I.",
  advice: "You have one peat bed for three places. Clay is slow to take acid in, but it holds "
    + "on long after the peat has gone.",
  request: Request {
    garden: grown("""
                :   :   :   :
              :O  :   :   :   :O
            :   :   #B  #B  :   :
          :   :   :   :O  :   :   :
        :   #B  #B  :   :   #B  #B  :
      :   :   #   :   :B  :   #   :   :
      """),
    shed: [(:peat, 1)],
    visits: [visit_after(2, "sky C3 C4 E2 E3 E6 E7")],
  },
  answer: steps_from("peat B3, rain 3, trowel B3, peat D2, rain 2, trowel D2, peat D6, rain 3"),
}

const a_change_of_heart = Visitor {
  name: "Lady Fenn",
  title: "A change of heart",
  asks: "Blue on the left and pink on the right, I think. No, wait. The year after, the "
    + "other way round, only paler.",
  thanks: "Perfect. Although, now that I see it…",
  advice: "Clay takes a whole year to turn round. Once the buds have set in spring, the soil "
    + "is yours again.",
  request: Request {
    garden: grown("""
                :   :B  :B  :
              :   :   :O  :   :
            :   .   :   :   .   :
          :   .   #B  :O  #B  .   :
        :   :   .   .   .   .   :   :
      :O  :   .B  .B  .B  .B  .B  :   :O
      """),
    shed: [(:peat, 1), (:chalk, 1), (:terrace, 2)],
    visits: [visit_after(1, "blue D3, pink D5"), visit_after(2, "blush D3, sky D5")],
  },
  answer: steps_from("peat C2, chalk C5, terrace C2 C2 C5, rain 3, peat C2 C5, chalk C2, rain 5"),
}

const a_sailors_jersey = Visitor {
  name: "Captain Marlow",
  title: "A sailor's jersey",
  asks: "Stripes should run across, like a jersey's. Pink, blue, pink, blue. I make port in "
    + "two years.",
  thanks: "Shipshape! I'll have one knitted to match.",
  advice: "Sand keeps nothing, so each row shows what left the top in a different season. "
    + "Count back from the last spring.",
  request: Request {
    garden: grown("""
                :O  .   :O  :
              :O  .B  .B  :O  :
            :   .B  .B  .B  :   :
          :   .B  .B  .B  .B  :   :O
        :   .   .B  .B  .B  .   :   :
      :   .   .   .   .   .   .   :   :B
      """),
    shed: [(:peat, 1), (:chalk, 1)],
    visits: [visit_after(2, "pink B2 B3 D3 D4, blue C2 C3 C4 E3 E4 E5")],
  },
  answer: steps_from("peat A2, rain 4, chalk A2, rain 1, peat A2, rain 1, chalk A2, rain 2"),
}

const one_blue_note = Visitor {
  name: "Ellis Reed",
  title: "One blue note",
  asks: "Every good tune has one blue note. Give me a single blue bush, with pink all the "
    + "way round it.",
  thanks: "That's it. That's the whole song.",
  advice: "Teach the clay first, while the ring is still empty. Then lead the lime around it, "
    + "and never through it.",
  request: Request {
    garden: grown("""
                :   .   .   :
              :B  .   .   .   :B
            :   .   .   .   .   :
          :O  .   .   #   .   .   :O
        :   :   .   .   .   .   :   :
      :B  :   :   .   .   .   :   :   :B
      """),
    shed: [(:bush, 7), (:peat, 1), (:chalk, 1), (:terrace, 4)],
    visits: [visit_after(2, "blue D4, pink C3 C4 D3 D5 E4 E5")],
  },
  answer: steps_from(
    "peat C4, terrace C4, rain 4, bush C3 C4 D3 D4 D5 E4 E5, chalk B3, terrace C3 C4 D3 "
      + "D3 D5, rain 4"
  ),
}
