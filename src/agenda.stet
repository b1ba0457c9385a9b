// What a listener has to choose from in one turn. It stands idle only for its most urgent pipe, and
// only if that may be the most urgent at the other end too. Waiting for any busy neighbor would
// leave most of a town idle, in chains behind a few sessions.
import ./invitations { Invitation }

// The invitation that a listener would like to send for one of its pipes.
pub data Wish {
  invitation: Invitation,
  is_in_reach: Bool = false,  // The pipe isn't resting, and its other end isn't dead or frozen.
  can_be_sent: Bool = false,  // The other end will also be free in time to answer.
  worth_waiting_until: Moment? = none,
}

pub data Wait { row: Size, until: Moment }

pub data Agenda {
  choices: List<Invitation>,  // Those that can be sent now, and any that's waited for.
  wait: Wait?,
  next_rows: List<Size>,  // For the listener's card.
}

pub fn draw_up(wishes: [Wish]) -> Agenda {
  // It waits only for a pipe that's worth it, and is the most urgent of those in reach.
  claim if result.wait is some(wait) {
    any wish in wishes {
      wish.invitation.row == wait.row
        and wish.worth_waiting_until == wait.until
        and is_unbeaten(wish, wishes)
    }
  }

  // It does wait for such a pipe.
  claim every wish in wishes {
    if wish.worth_waiting_until is not none and beats_the_rest(wish, wishes) {
      result.wait is some(wait)
        and wait.row == wish.invitation.row
        and result.choices.has(wish.invitation)
    }
  }

  // The choices are all that can be sent, and besides those only what's waited for.
  claim every wish in wishes {
    if wish.can_be_sent { result.choices.has(wish.invitation) }
  }

  claim every choice in result.choices {
    any wish in wishes {
      wish.invitation == choice
        and (wish.can_be_sent or (result.wait is some(wait) and wait.row == choice.row))
    }
  }

  // A neighbor is told of a pipe when, and only when, none in reach is more urgent.
  claim every wish in wishes {
    if is_unbeaten(wish, wishes) { result.next_rows.has(wish.invitation.row) }
  }

  claim every row in result.next_rows {
    any wish in wishes { wish.invitation.row == row and is_unbeaten(wish, wishes) }
  }

  top = invitations.best(wishes.filter(wish => wish.is_in_reach).map(wish => wish.invitation))
  var wait: Wait? = none
  if wishes.first_where(wish => wish.is_in_reach and top == wish.invitation) is some(leader)
      and leader.worth_waiting_until is some(until) {
    wait = Wait { row: leader.invitation.row, until }
  }

  chosen = wishes.filter(wish => wish.can_be_sent or wait?.row == wish.invitation.row)

  // A more urgent pipe that's out of reach now may be back by the end of a session.
  next = wishes.filter(wish => not (top is some(first) and first.outranks(wish.invitation)))
  Agenda {
    choices: chosen.map(wish => wish.invitation),
    wait,
    next_rows: next.map(wish => wish.invitation.row),
  }
}

spec fn is_unbeaten(wish: Wish, wishes: [Wish]) -> Bool {
  every other in wishes {
    if other.is_in_reach { not other.invitation.outranks(wish.invitation) }
  }
}

spec fn beats_the_rest(wish: Wish, wishes: [Wish]) -> Bool {
  wish.is_in_reach and every other in wishes {
    if other.is_in_reach { other == wish or wish.invitation.outranks(other.invitation) }
  }
}
