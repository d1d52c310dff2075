// The board on which changes post the news that has to be heard in order, as news.stet explains.
// It's part of the state, so a change that fails posts nothing, but it isn't written to disk.
import server/store
import ./names { Name }

pub data Notice { news: Text, reply: Reply? = none }

// What the player who gave an order hears in place of its news.
pub data Reply { to: Name, text: Text }

pub type Noticeboard { posted: store.Table<Int, Notice, store.Unsaved> = store.Table() }

pub Noticeboard is store.Tables

pub fn Noticeboard.new() -> Noticeboard { Noticeboard {} }

// Numbers the notices and puts them up, and takes down those before the last that the crew has been
// told. That one stays, so the numbers go on rising even if `last_told` is out of date.
pub fn Noticeboard.post(edit self, take notices: List<Notice>, last_told: Int) {
  for number in @posted.all().before(last_told).keys() { @posted.remove(number) }
  var number = @posted.all().reversed().limit(1).keys().first() else last_told
  for notice in take notices {
    number += 1
    @posted.insert(number, notice)
  }
}

pub fn Noticeboard.after(self, number: Int) -> List<(Int, Notice)> {
  @posted.all().after(number).to_list()
}
