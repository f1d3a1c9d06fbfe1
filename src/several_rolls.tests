// A sign that needs several rolls of a batch is cut, however it and they were entered.
import server/scenarios
import ./scenes {
  are_released, band, cut_through, enter_sign, left_on, manager, roll, stock, with_server,
}

test "each roll gives a 400 and a 600, in whatever order they were typed" with scenarios {
  with_server(() => {
    meg = manager()
    stock(meg, [roll("A1", length: 1150), roll("A2", length: 1150)])
    lengths = each(
      [400, 400, 600, 600],
      [400, 600, 400, 600],
      [400, 600, 600, 400],
      [600, 400, 400, 600],
      [600, 400, 600, 400],
      [600, 600, 400, 400],
    )
    sign = enter_sign(meg, lengths.map(length => band(length, 1)))

    for id in ["A1", "A2"] {
      expect cut_through(meg, id, 1).int_at("placements.size") == 2 and left_on(meg, id) == 150
    }

    expect are_released(meg, [sign])
  })
}
