import ../tests/helpers { swapped }

test "each plan with a day has a twin with the day and the month swapped" {
  for plan in numbered {
    if plan.date.has("DD") {
      expect numbered.has(Plan { ..plan, date: plan.date.map(swapped) })
    }
  }
}

expect (numbered + named).map(plan => plan.digits()).max() == most_digits
