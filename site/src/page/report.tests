test "the report accounts for every ant, and for both ends of each visit" {
  report = report_on(World.established(1))
  expect report.suburbs.sum(suburb => suburb.residents) == report.ants
  expect report.mounds == 1 + report.founded - report.abandoned
  visits = report.suburbs.sum(suburb => suburb.visitors)
  expect 0 < visits == report.suburbs.sum(suburb => suburb.at_neighbors)
  expect report.suburbs.all(suburb => suburb.at_trees + suburb.at_neighbors <= suburb.residents)
  expect report.suburbs.sum(suburb => suburb.at_trees) > visits
}

test "a new world has one mound, and no news" {
  report = report_on(World.new(1))
  expect report.news.is_empty()
  expect report.suburbs.map(suburb => (suburb.name, suburb.residents, suburb.needles, suburb.doing))
    == [("Needle Hill", 420, 1260, "Crowded")]
}

test "an abandoned mound makes the news" {
  expect headline(:abandoned("Moss End")) == "Moss End has been abandoned."
}

test "a ruin is reported while it has a drop or a needle, but isn't counted as a mound" {
  var world = World.established(1), has_needles_only = false
  for _ in 0..3000 {
    world.step()
    report = report_on(world)
    expect report.mounds == report.suburbs.count(suburb => not suburb.is_ruin())
    expect report.suburbs.all(suburb => suburb.is_ruin() == (suburb.doing == "Abandoned"))
    for id, mound in world.habitat.colony.mounds {
      expect report.suburbs.any(suburb => suburb.id == id)
        == (mound.residents + mound.food + mound.needles > 0)
      if mound.residents == 0 and mound.food == 0 and mound.needles > 0 { has_needles_only = true }
    }
  }

  expect has_needles_only
}
