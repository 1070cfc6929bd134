// Sends generated runs of requests to the server and to a model made of plain lists, and checks
// that they refuse the same ones and show the same things. The model is written from README.md and
// NOTES.md, and calls none of the server's rules.
//
// This file has the runs. model_state.tests is the model and its arithmetic, model_actions.tests
// draws the requests, model_requests.tests sends them, and model_checks.tests compares the results.
import keys
import server/scenarios
import ./model_actions { Action, Edit, audited_actions, busy_actions, corrected_actions }
import ./model_checks { check_all_lists, check_productions }
import ./model_requests { act, set_up }
import ./model_state { Model }
import ./rulings { Kind }
import ./scenes { test_keys, with_server }

with scenarios, Keys, keys.KeyChecks = test_keys()

fn Model.run(edit self, actions: [Action]) {
  check_productions(edit self)
  for action in actions {
    act(edit self, action)
    check_productions(edit self)
    if @portions.any(job => 0 < @qualifying_markup_of(job) < min(job.markup, @cap_on(job))) {
      @has_met_a_partly_used_cap = true
    }
  }

  check_all_lists(self)
}

type Actions = List<Action> where it.size <= 20

test "the server agrees with the model" (seed: u32, actions: Actions) {
  set_time_limit(5m)
  with_server(() => {
    var model = set_up()
    for action in busy_actions(seed, 30) { act(edit model, action) }
    model.run(actions)
  })
}

test "they agree through a long run, which meets every outcome" {
  set_time_limit(5m)
  with_server(() => {
    var model = set_up()
    for production in 0..3 {
      model.run(busy_actions(u32(production), 80))
      model.run([:certify(production, true), :certify(production, false)])
    }

    for request in ["remove", "state", "withdraw", "certify"] {
      expect model.outcomes.has("{request} 204") and model.outcomes.has("{request} 409")
    }

    for request in ["record", "invoice", "cost"] {
      expect model.outcomes.has("{request} 201") and model.outcomes.has("{request} 409")
    }

    // There's a deep chain, markup on both sides of a cap, a cap that was partly used further down,
    // and an allowance that ran out.
    expect model.portions.any(portion => portion.above.size >= 3)
    expect model.portions.any(portion => 0 < model.kept_in(portion).excluded < portion.markup)
    expect model.has_met_a_partly_used_cap
    expect model.portions.any(
      portion => 0 < model.kept_in(portion).undocumented < model.unexplained_in(portion)
    )
    expect model.productions.any(each => each.locations != model.productions[0].locations)
  })
}

test "they agree through a long audit, which meets every outcome of a ruling" {
  set_time_limit(5m)
  with_server(() => {
    var model = set_up()
    for action in busy_actions(0, 80) { act(edit model, action) }

    // Random rulings seldom meet, so first limit the top two levels and strike all the rest.
    model.run(List.filled_by(model.portions.size, at => {
      Action.rule(
        u8(at),
        if model.portions[at].above.size < 2 { :limit } else { :strike },
        :exactly(6),
      )
    }))

    // There's a strike beneath another, money struck two levels down, and work over a limit.
    expect model.portions.any(
      top => top.has_strike()
        and model.portions.any(portion => portion.has_strike() and portion.above.has(top.id))
    )
    expect model.portions.any(
      top => not model.is_struck(top)
        and model.costs_of(top).any(
          cost => not model.is_struck(cost) and model.costs_of(cost).any(each => each.has_strike())
        )
    )
    expect model.portions.any(
      portion => not model.is_struck(portion)
        and portion.ruling?.own_work_cents is some(limit)
        and limit < portion.own_work
    )

    model.run(audited_actions(1, 70))
    model.run([:review(0, true), :certify(0, false), :certify(1, false), :review(2, true)])
    model.run(List.filled_by(8, at => Action.rule(u8(at), :strike, :half)) + audited_actions(2, 40))
    expect model.outcomes.has("review 204") and model.outcomes.has("review 409")
    expect model.outcomes.has("limit 400")
    for kind in Kind.all {
      expect model.outcomes.has("{kind.name} 201") and model.outcomes.has("{kind.name} 409")
    }
  })
}

test "they agree through many corrections of bills, before and after rulings and a certificate" {
  set_time_limit(5m)
  with_server(() => {
    var model = set_up()
    for action in busy_actions(0, 30) { act(edit model, action) }
    model.run(corrected_actions(3, 40))

    // Random corrections seldom meet these, so try each bill at both sides of what's claimed, and
    // with one struck and another limited.
    for production in 0..3 { act(edit model, :review(production, false)) }
    act(edit model, :rule(0, :strike, :half))
    act(edit model, :rule(2, :limit, :half))
    for change in [
      Edit.lower(:one_too_many),
      Edit.lower(:all_that_fits),
      Edit.raise,
      Edit.number(5),
      Edit.number(6),
    ] {
      model.run(List.filled_by(model.bills.size, at => Action.correct_bill(u8(at), change)))
    }

    model.run([Action.certify(0, false)] + corrected_actions(4, 15))
    expect model.outcomes.has("correct_bill 204") and model.outcomes.has("correct_bill 409")
  })
}
