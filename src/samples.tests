// The programs and plans that tests in several files use.
import ./candidates { Space }
import ./machine { Count }
import ./plan { Plan }

// Each of these is the champion of its length, at a gain of 7. The last needs 67 digits.
pub const five_line_champion = "a+7B b-EC a-DE b+7C b-A."
pub const wide_champion = "a-DB a+7C b-BD b+7E c-AF c+7G a-E."

// It's back at its start after 280 steps. Its round has 65 moves, which is one too many to be
// noticed as a loop.
pub const circle = "a+7B b-AC a-DA a-EC b-CF b+7G a-D."

// It multiplies along no fixed path, so only a fence shows that it's endless.
pub const fenced = "a+7B b-FC a-DE b+7C c-.A b-EB"

// It stops, but only if its numbers may have more than 29 digits.
pub const past_64_bits = "a+7B b-EC b+7D c-FE c+7B c-CG a-C."

pub fn plan_for(length: Int, gain: Int = 7, budget: Count = 10_000, listed: Count = 3) -> Plan {
  Plan { space: Space { length, gain }, budget, listed }
}
