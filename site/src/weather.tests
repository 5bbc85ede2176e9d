import ./grid { address, plot_at, plot_count }

fn wet_plots(shower: Shower, time: Int) -> Text {
  var wet = List<Text>()
  for plot in 0..plot_count {
    if rain_on([shower], plot, time) == shower.wind { wet.push(address(plot)) }
  }

  wet.join(" ")
}

test "a west wind blows a shower east, and round to the west edge" {
  shower = Shower { start: plot_at("G2"), length: 2, wind: :west }
  expect wet_plots(shower, 0) == "G2 H2"
  expect wet_plots(shower, 1) == "H2 I2"
  expect wet_plots(shower, 2) == "A2 I2"
  expect wet_plots(shower, 9) == "G2 H2"
}

test "an east wind blows a shower west, and round to the east edge" {
  shower = Shower { start: plot_at("B5"), length: 3, wind: :east }
  expect wet_plots(shower, 1) == "A5 B5 C5"
  expect wet_plots(shower, 2) == "A5 B5 I5"
}

test "a shower as wide as the map never lets up" (time: u16, wind: Wind) {
  shower = Shower { start: plot_at("A3"), length: 9, wind }
  expect wet_plots(shower, time) == "A3 B3 C3 D3 E3 F3 G3 H3 I3"
}
