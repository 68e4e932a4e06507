// A customer's looks, which come from their number.
import ../rules/customer { Customer }
import ../rules/party

pub type Mood = calm | cross | pleased

// The lists have different lengths, so that neighbors in the queue never look alike.
const skins: List<Literal> = ["#f3cfb0", "#8d5a3b", "#e0a878", "#b87a52"]

const coats: List<Literal> = [
  "#d9577f", "#3f8fd0", "#e9a820", "#8d6bd0", "#38a57a", "#e8702e", "#8fa0b0",
]

table Hat | shape: Literal {
  cloche  | "M-20-3C-21-31 21-31 20-3 10-9-10-9-20-3zM14-24a5 5 0 1 0 .1 0z"
  bowler  | "M-23-6v-5h8c0-22 30-22 30 0h8v5z"
  beret   | "M-17-7C-34-20 0-30 2-24l2-5 2 1-1 5C24-20 24-10 16-9z"
  topper  | "M-22-7v-5h8l-2-20h32l-2 20h8v5z"
  boater  | "M-25-7v-5h10v-11h30v11h10v5z"
}

table mouth(mood: Mood) -> Literal {
  :calm    => "M-4 9q4 2 8 0"
  :cross   => "M-5 11q5-5 10 0M-10-5l6 2M10-5l-6 2"
  :pleased => "M-7 7q7 9 14 0"
}

pub fn coat_color(number: Int) -> Literal { coats[number % coats.size] }

// The number that a member of a party gets their looks from. Twins both take the first one's.
pub fn looks(customer: Customer, member: Int) -> Int {
  customer.number + 3 * party.alike(customer.order.size, member)[0]
}

// The head is 34 across, round its origin.
pub view Face(number: Int, mood: Mood = :calm, is_in_party: Bool = false) {
  <g stroke="#2b1c14" stroke-width="1.5" stroke-linecap="round" stroke-linejoin="round">
    <circle r="17" fill={skins[number % skins.size]}/>
    <path d="M-6 0v2M6 0v2" stroke-width="3"/>
    <path d={mouth(mood)} fill="none"/>
    if is_in_party {
      <path d="M-13-11L0-37l13 26q-13 5-26 0zM0-42a4 4 0 1 0 .1 0z" fill="var(--party)"/>
      <path d="M-9-19l14-8 3 6-19 6z" fill={coat_color(number)} stroke="none"/>
    } else {
      <path d={Hat.all[number % Hat.all.size].shape} fill={coat_color(number)}/>
    }
  </g>
}

// The heads of a party, or the one head of someone who's alone, in a row that starts at the origin.
pub view Heads(customer: Customer, mood: Mood = :calm) {
  for member in 0..customer.order.size {
    <g class="head" transform="translate({28 * member} 0)">
      <Face number={looks(customer, member)} mood={mood} is_in_party={customer.is_party()}/>
    </g>
  }
}
