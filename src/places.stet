// Gives each partner four places for its sessions, so that one can't fill the server.
import ./commands { Code }

const max_per_partner = 4

// The partner that holds each place. No number is used twice, so freeing a place again is harmless.
pub type Register { holders: Map<Int, Code> = Map(), last_number: Int = 0 }
  claim every number, _ in @holders { number <= @last_number }

  // No partner ever holds more than four.
  claim every partner: Code { @holders.count((_, holder) => holder == partner) <= 4 }

pub fn Register.new() -> Register { Register {} }

pub shared port Places = Register { enter, free }

// Only `enter` can make one. It's freed when it's dropped, even by a panic.
pub unique type Place { number: Int } cleanup Places.free(number)

pub fn Register.enter(edit self, partner: Code) -> Place? {
  // A partner is only turned away if it holds four itself.
  claim (result is none) == ((old @holders).count((_, holder) => holder == partner) == 4)

  // It's given a place that nobody had, and everyone keeps theirs.
  claim every number: Int {
    if result is some(place) and place.number == number {
      not (old @holders).has(number) and @holders.get(number) == partner
    } else {
      @holders.get(number) == (old @holders).get(number)
    }
  }

  if @holders.count((_, holder) => holder == partner) >= max_per_partner { return none }
  @last_number += 1
  @holders[@last_number] = partner
  Place { number: @last_number }
}

fn Register.free(edit self, number: Int) {
  claim every other: Int {
    @holders.get(other) == if other == number { none } else { (old @holders).get(other) }
  }

  _ = @holders.swap_remove(number)
}

// For a session that has ended, and whose task still has work to do.
pub fn Place.free_early(self) { Places.free(@number) }
