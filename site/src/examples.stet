// Hats to start from.
import ./chart { Chart }
import ./design { Design }
import ./sizing { Gauge }

pub fn all() -> List<Design> { [hearts(), eyelets(), pumpkin(), sailor()] }

// A short rib and one plain round, so that there's a hat to look at from the start.
pub fn blank() -> Design {
  Design {
    name: "New hat",
    chart: Chart.of(brim: "[kpkpkpkp] ".repeat(4), body: "[kkkkkkkk]"),
    main: :sky,
    contrast: :cream,
  }
}

fn hearts() -> Design {
  Design {
    name: "Little Hearts",
    chart: Chart.of(
      brim: "[kpkpkpkp] ".repeat(5),
      body: "[kkkkkkkk] [kkkckkkk] [kkccckkk] [kccccckk] [kcckcckk] [kkkkkkkk]",
      crown: "[kkkkkk/] [kkkkkkk] [kkkkk/] [kkkkkk] [kkkk/] [kkkkk] [kkk/] [kk/] [k/] [/]",
    ),
  }
}

fn eyelets() -> Design {
  Design {
    name: "Snowdrop Lace",
    chart: Chart.of(
      brim: "[tptptp] ".repeat(5),
      body: `[kkkkkk] [/oko\k] [kkkkkk] [koaokk]`,
      crown: "[kkkkkk] [kkkkkk] [kkkk/] [kkkkk] [kkkkk] [kak] [kkk] [kkk] [a]",
    ),
    gauge: Gauge { stitches: 7.5, rounds: 10 },
    main: :lilac,
    contrast: :cream,
  }
}

fn pumpkin() -> Design {
  Design {
    name: "Pumpkin Seed",
    chart: Chart.of(
      brim: "[kpkpkp] ".repeat(4) + "[kkvkkp]",
      body: "[kkkkkkp]",
      crown: "[kkkk/p] [kkkkkp] [kkk/p] [kkkkp] [kk/p] [k/p] [/p] [/] [c] [c] [c] [c]",
    ),
    gauge: Gauge { stitches: 6, rounds: 8.5 },
    main: :pumpkin,
    contrast: :leaf,
  }
}

// The purl at each end of the round is worked once, and makes a false seam down the back.
fn sailor() -> Design {
  Design {
    name: "Sailor Stripes",
    chart: Chart.of(
      brim: "p[kkpkkp]p ".repeat(5),
      body: "p[kkkkkk]p p[kkkkkk]p p[cccccc]p p[cccccc]p",
      crown: "p[kkkkkk]p p[kkkk/]p p[kkkkk]p p[kkk/]p p[kkkk]p p[kk/]p [k/]/ [/]k",
    ),
    gauge: Gauge { stitches: 7, rounds: 9.5 },
    main: :navy,
    contrast: :cream,
  }
}
