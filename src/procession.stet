// Everyone who has come downstairs. Only this module can change the list, and it only adds to it.
import ./neighbors { Neighbor, company }

pub const musician_count = 5

pub type Person = neighbor(Neighbor) | sweetheart

// What got someone out of bed.
pub type Cause = serenade | jam | bells

pub data Member { person: Person, minute: Int, cause: Cause }

pub type Procession {
  pub readonly members: List<Member> = [],    // In the order that they joined.
  pub readonly helpers: List<Neighbor> = [],  // In the order that they were first serenaded.
}
  // Nobody is counted twice, or gets two turns at the directions.
  claim every i in 0..@members.size {
    every j in 0..i { @members[i].person != @members[j].person }
  }
  claim every i in 0..@helpers.size {
    every j in 0..i { @helpers[i] != @helpers[j] }
  }

  // Nobody helps from bed.
  claim every helper in @helpers {
    any member in @members { member.person == :neighbor(helper) }
  }

  // Nobody leaves, or loses their place.
  claim every method {
    @members.starts_with(old @members) and @helpers.starts_with(old @helpers)
  }

pub fn Procession.new() -> Procession { Procession {} }

pub fn Procession.has(self, person: Person) -> Bool {
  @members.any(member => member.person == person)
}

// Returns false if they had already joined.
pub fn Procession.join(edit self, member: Member) -> Bool {
  claim result == not (old self).has(member.person)
  claim @members == if result { old @members + [member] } else { old @members }
  claim @helpers == old @helpers

  if @has(member.person) { return false }
  @members.push(member)
  true
}

// Takes on someone who has been serenaded, and who may be downstairs already.
pub fn Procession.enlist(edit self, neighbor: Neighbor, minute: Int) {
  claim @helpers
    == if (old @helpers).has(neighbor) { old @helpers } else { old @helpers + [neighbor] }

  _ = @join(Member { person: :neighbor(neighbor), minute, cause: :serenade })
  @helpers.push_unique(neighbor)
}

// Counts this person and whoever came down with them.
pub fn Person.heads(self) -> Int {
  match self {
    :neighbor(neighbor) => 1 + company(neighbor).people
    :sweetheart => 1
  }
}

// Counts everyone in the street, including the band.
pub fn Procession.heads(self) -> Int {
  musician_count + @members.sum(member => member.person.heads())
}

// Counts everyone who was in the street by this minute.
pub fn Procession.heads_by(self, minute: Int) -> Int {
  musician_count
    + @members.sum(member => if member.minute <= minute { member.person.heads() } else { 0 })
}
