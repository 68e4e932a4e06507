// The counter, and the customers behind it.
import ../news { News }
import ../rules/customer { Customer }
import ./carton { Carton }
import ./face { Face, Mood, coat_color, looks }

pub fn spot_x(spot: Int) -> Int { 194 - 54 * spot }

pub view Counter(waiting: List<Customer>, recent: List<News>, now: Int) {
  for news in recent {
    match news.happening {
      :sold(sale) if sale.stands_for_order() => <g class="leaving">
        <Shopper customer={sale.customer} mood={:pleased}/>
      </g>
      :walked_out(leaver) => <g class="leaving"><Shopper customer={leaver} mood={:cross}/></g>
      else => continue
    }
  }
  for customer in waiting {
    <g class="arriving">
      <Shopper customer={customer} mood={if customer.is_restless(now) { :cross } else { :calm }}/>
    </g>
  }
  <rect class="front" x="-231" y="636" width="471" height="58"/>
  for x in -221..240 by 77 {
    <rect class="panel" x={x} y="648" width="66" height="34" rx="2"/>
  }
  <rect class="top" x="-239" y="627" width="487" height="11" rx="4"/>
  <path class="bell" d="M222 627a10 11 0 0 1 8-11v-3h4v3a10 11 0 0 1 8 11z"/>
}

// Where each member of a party stands, from the back, so that they all fit in one spot.
table huddle(size: Int) -> List<(Int, Int)> {
  2    => [(-13, 8), (13, 13)]
  3    => [(0, -14), (-14, 16), (14, 19)]
  else => [(-11, -15), (15, -11), (-15, 17), (12, 20)]
}

view Shopper(customer: Customer, mood: Mood) {
  <g transform="translate({spot_x(customer.spot)} {570 + customer.number % 3 * 5})">
    <g class.fidgeting={mood == :cross}>
      if customer.is_party() {
        for member, (x, y) in huddle(customer.order.size) key member {
          <g transform="translate({x} {y}) scale(0.72)">
            <Figure customer={customer} member={member} mood={mood}/>
          </g>
        }
      } else {
        <Figure customer={customer} member={0} mood={mood}/>
      }
    </g>
  </g>
}

// A party wears matching coats, so that it doesn't merge with the one beside it.
view Figure(customer: Customer, member: Int, mood: Mood) {
  <path class="coat" d="M-23 70V36c0-26 46-26 46 0v34z" fill={coat_color(customer.number)}/>
  <path class="collar" d="M-9 17L0 36l9-19z"/>
  <Face number={looks(customer, member)} mood={mood} is_in_party={customer.is_party()}/>
  if mood == :pleased {
    <g transform="translate(0 36) scale(0.8)"><Carton pair={customer.order[member]}/></g>
  }
}
