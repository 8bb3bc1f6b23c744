import ./chart { Chart }
import ./sizing { Gauge, HeadSize }

test "a link holds the whole design" (design: Design) {
  expect design_in(fragment_for(design)) == design
}

// Links stay in messages and on printouts, so this one must open whatever changes here.
test "a link from the first release opens as it was sent" {
  sent = "hat/"
    + "eyJuYW1lIjoiWm_DqyIsImNoYXJ0Ijp7InJvdW5kcyI6WyJwW2twY3RdIiwia1tvbS9cXF0iLCJbdmFdayJdLCJi"
    + "b2R5X3N0YXJ0IjoxLCJib2R5X2VuZCI6Mn0sImdhdWdlIjp7InN0aXRjaGVzIjo2LjUwLCJyb3VuZHMiOjkuMjV9"
    + "LCJlYXNlIjo1LCJzaXplcyI6W3sibmFtZSI6IkRvbGwiLCJoZWFkIjo2Ljc1LCJoZWlnaHQiOjIuNTB9XSwibWFp"
    + "biI6Im1pbnQiLCJjb250cmFzdCI6Im5hdnkifQ"

  expect design_in(sent) == Design {
    name: "Zoë",
    chart: Chart.of(brim: "p[kpct]", body: `k[om/\]`, crown: "[va]k"),
    gauge: Gauge { stitches: 6.5, rounds: 9.25 },
    ease: 5,
    sizes: [HeadSize { name: "Doll", head: 6.75, height: 2.5, is_ticked: true }],
    main: :mint,
    contrast: :navy,
  }
}
