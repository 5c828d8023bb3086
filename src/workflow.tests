test "only an answer closes an open ticket for staff" {
  expect outcome(:open, :staff, :answer) == :becomes(:closed)
  expect outcome(:open, :staff, :comment) == :becomes(:open)
  expect outcome(:open, :staff, :close) == :refused(:answer_owed)
}

test "staff may close a ticket whose customer never replied, and a customer any of their own" {
  expect outcome(:waiting, :staff, :close) == :becomes(:closed)
  expect outcome(each(Status.open, Status.waiting), :customer, :close) == :becomes(:closed)
}

test "a customer can't do the staff's work" {
  action = each(Action.question, Action.answer, Action.change_priority(:low), Action.assign(3))
  expect outcome(each(Status.all), :customer, action) == :refused(:staff_only)
}

test "only reopening and a customer's comment can open a ticket" {
  side = each(Side.all)
  expect can_open(side, :reopen) and can_open(side, :comment) == (side == :customer)
  expect not can_open(side, each(:question, :answer, :close, :change_priority(:low), :assign(3)))
}
