import ../checks/captures { each_in_a_row, mean_size, numbered, snapshots, trainer_of }

// Training's time grows with the square of the contexts, which a test can count exactly.
test "snapshots that were each sent twice get no more contexts than they need" {
  twice = each_in_a_row(snapshots(seed: 1, count: 3000, floats: 3), 2)
  unseen = snapshots(seed: 2, count: 500, floats: 3)

  model = trainer_of(twice).train(32 * 1024)
  expect model.context_count() <= 100
  expect mean_size(model, unseen) <= 10.8

  numbered_model = trainer_of(numbered(twice)).train(32 * 1024)
  expect numbered_model.context_count() <= 100
  expect mean_size(numbered_model, numbered(unseen)) <= 12.3
}
