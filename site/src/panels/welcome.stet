// How to play, and which shift to work. It sits under the autopilot's demonstration.
import widgets/shortcuts { KeyCaps }
import ../address
import ../game
import ../rivals
import ../rules/customer { bonus_per_pair }
import ../rules/shift { Seed }
import ../sound

pub view Welcome() {
  <section class="welcome">
    <Lessons/>
    <TimeCard/>
  </section>
}

// Each lesson lights up as the clerk above acts it out.
view Lessons() {
  live ladder = game.current.ladder

  <div>
    <h2>"Fetch the lit boxes to the counter before closing time."</h2>
    <ol>
      <li class.now={@ladder.kick_wait > 0}>
        <h3>"Kick off" <KeyCaps keys="left"/><KeyCaps keys="right"/></h3>
        "Only the bottom rung is low enough to push from."
      </li>
      <li class.now={@ladder.stance == :climbing}>
        <h3>"Climb" <KeyCaps keys="up"/></h3>
        "Go up while you coast. There's no steering up there."
      </li>
      <li class.now={@ladder.stance == :standing and not @ladder.is_on_bottom_rung()}>
        <h3>"Snatch" <KeyCaps keys="space"/></h3>
        "On the fly, it earns a tip. Each box adds to the sway."
      </li>
      <li class.now={@ladder.stance is :sliding | :braking}>
        <h3>"Slide, brake" <KeyCaps keys="down"/></h3>
        "Stop on the rug to sell. Brake in taps, or a tall pile spills. A crash delays the sale."
      </li>
      <li
        class="parties"
        class.now={game.current.shop.waiting.any(customer => customer.is_party())}
      >
        <h3>"Parties"</h3>
        "A party buys all its pairs at once, from boxes lit in gold. Drop none of them, and it pays a bonus of ${bonus_per_pair} a pair. The party of four has twins, who need both boxes of one pair."
      </li>
    </ol>
  </div>
}

view TimeCard() {
  var number: Seed? = address.seed

  task follow_address {
    restart on address.seed

    @number = address.seed
  }

  fn pick(seed: Seed) {
    @number = seed
    address.choose(seed)
  }

  <form on.submit={if @number is some(seed) { game.clock_in(seed) }}>
    <div class="choice">
      <label>"Shift no." <input inputmode="numeric" required value={edit @number}/></label>
      <button type="button" class="ghost small" on.click={pick(address.seed_of_today())}>
        "Today's"
      </button>
      <button type="button" class="ghost small" on.click={pick(1 + Random.below(9999))}>
        "Random"
      </button>
    </div>
    <button class="primary" autofocus>"Clock in"</button>
    <div class="note">
      if @number == address.seed { <RivalNote/> }
      if sound.is_unsaved {
        <p class="unsaved" role="alert">"Your choice of sound couldn't be saved."</p>
      }
    </div>
  </form>
}

view RivalNote() {
  <p class="rival">
    if rivals.is_link_broken {
      "This link's ghost can't be read. It may have been cut short. "
    }
    if rivals.is_link_from_other_rules {
      "This link's ghost was recorded under other rules, so she can't be raced. "
    }
    if rivals.next is some(next) {
      "You'll race {next.name()}, who took ${next.ghost.total.with_commas()}. "
      if next.is_friend {
        <button type="button" class="link" on.click={address.dismiss_ghost()}>"Dismiss"</button>
      }
    } else {
      "Finish this shift, and you can race its ghost."
    }
  </p>
}
