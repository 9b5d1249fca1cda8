// The yields and the credits' life as they're typed. They only apply once they make sense together,
// so butter can be raised before powder is lowered.
import unicode
import ../rules/amounts { Yield }
import ../rules/month { Life, Terms }
import ../rules/processing { Yields }
import ../wording { percent, read_percent, without_zero }

pub data Draft { ground: Text, butter: Text, powder: Text, life: Text }
pub data Mistake { message: Text }

pub fn Draft.of(terms: Terms) -> Draft {
  Draft {
    ground: without_zero("{terms.yields.ground}"),
    butter: without_zero("{terms.yields.butter}"),
    powder: without_zero("{terms.yields.powder}"),
    life: "{terms.life}",
  }
}

pub fn Draft.read(self) -> Terms {
  ground = read_yield(@ground, "ground cocoa")
  butter = read_yield(@butter, "butter")
  powder = read_yield(@powder, "powder")
  if butter + powder > 100 {
    fail Mistake {
      message: "Butter and powder add up to {percent(butter + powder)} of what's pressed.",
    }
  }

  life = Life.of(unicode.trim(@life).to_int() else 0)
    else fail Mistake { message: "Credits must last from 1 to 120 whole months." }
  Terms { yields: Yields { ground, butter, powder }, life }
}

pub fn Draft.reads_as(self, terms: Terms) -> Bool {
  (@read() == terms) catch _ { false }
}

fn read_yield(text: Str, name: Str) -> Yield {
  if read_percent(text) is some(typed) and Yield.of(typed) is some(rate) { return rate }
  fail Mistake { message: "The yield of {name} must be from 1 to 100%, with one decimal at most." }
}
