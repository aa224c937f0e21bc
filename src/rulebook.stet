// Keeps the rulings that are in force, while rulings.json changes.
import ./clan { Clan }
import ./intake
import ./rulings { Rulings }

// What a look at rulings.json found.
pub type Look = nothing | contents(List<u8>) | unreadable(why: Text)

pub type Rulebook {
  pub readonly clan: Clan,             // It has the last good rulings.
  pub readonly refusal: Text? = none,  // Why the file can't be used as it is now.
  last_look: Look = :nothing,
}

// `clan` is as its own file has it, with no rulings.
pub fn Rulebook.new(take clan: Clan, look: Look) -> Rulebook {
  var rulebook = Rulebook { clan }
  _ = rulebook.update(look)
  rulebook
}

// Returns true if it has put the file's rulings in force afresh.
pub fn Rulebook.update(edit self, look: Look) -> Bool {
  // Rulings that are refused are refused whole, and the last good ones stay in force.
  claim if @refusal is not none { not result }
  claim if not result { identical(@clan, old @clan) }

  // No change of rulings touches the old edition.
  claim identical(@clan.old_edition, old @clan.old_edition)

  if @last_look == look { return false }
  @last_look = look
  @clan.set_rulings(rulings_in(look)) catch e {
    @refusal = "can't use rulings.json: {e}"
    return false
  }

  @refusal = none
  true
}

fn rulings_in(look: Look) -> Rulings {
  match look {
    :nothing => Rulings()
    :contents(text) => intake.read_rulings(text)
    :unreadable(why) => clan.refuse(why)
  }
}
