test "a new train waits for the coach that needs it" {
  var asked = Railway()
  expect suggest(asked, [:orlenne, :calvetta]) == customary

  // This one reaches Orlenne at minute 346, and a handover takes sixteen more.
  asked.add_train([:brisolle, :orlenne], 300)
  asked.add_coach(:brisolle, :calvetta)
  expect suggest(asked, [:orlenne, :calvetta]) == 370
}

// The line takes 46 minutes, and morning is at 780.
expect latest([:brisolle, :orlenne], []) == 730
