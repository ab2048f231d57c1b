test "a score goes by the deficit, then the cost, then the shifts and then the waste" {
  (costs, better, worse) = each(
    (
      Costs { shortage: 9, surplus: 9, per_shift: 9 },
      Effect { surplus: 99 },
      Effect { deficit: 1 },
    ),
    (
      Costs { shortage: 1, surplus: 0, per_shift: 0 },
      Effect { shifts: 99 },
      Effect { shortage: 1 },
    ),
    (Costs { shortage: 1, surplus: 0, per_shift: 0 }, Effect { surplus: 99 }, Effect { shifts: 1 }),
    (Costs { shortage: 1, surplus: 0, per_shift: 1 }, Effect {}, Effect { surplus: 1 }),
    (Costs { shortage: 0, surplus: 1, per_shift: 1 }, Effect {}, Effect { shortage: 1 }),
  )
  expect better.score(costs) < worse.score(costs)
}
