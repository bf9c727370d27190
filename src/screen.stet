// One connection's subscriptions. A screen has no queue of notices. It remembers the board that it
// was last told about, so a slow one skips ahead to the latest, and holds up nobody else.
import server/listener
import ./board { Notice, Topic }
import ./latest { current_board }
import ./memory/backlog
import ./memory/shared_board { SharedBoard }
import ./menu { Menu }
import ./protocol

const batch_size = 16 << 10  // Notices are sent whenever this many bytes of them are ready.

pub type Screen { topics: List<Topic> = [], told: Frozen<SharedBoard> }

pub fn Screen.new(menu: Menu) -> Screen { Screen { told: current_board(menu) } }

// The revision of the shortages, counts and notes that this screen knows about.
pub fn Screen.revision(self) -> Int { @told.board.revision }

pub fn Screen.held_board(self) -> Frozen<SharedBoard> { @told }

pub fn Screen.is_subscribed(self) -> Bool { not @topics.is_empty() }

pub fn Screen.subscribe(edit self, edit connection: listener.Connection, menu: Menu, topic: Topic) {
  // It's sent the topic from the board that it will next be compared with, so it misses nothing.
  claim if succeeds {
    last send_notices(_, _, sent_topic, notices, _) returned _
      and sent_topic == topic
      and notices == @told.board.snapshot(menu, topic)
  }

  // Its other topics have been brought up to that board.
  claim if succeeds {
    any Screen.catch_up(caught_up) returned _ { identical(caught_up.told, @told) }
  }

  claim if succeeds {
    every each: Topic {
      @topics.has(each) == (each == topic or (old @topics).has(each))
    }
  }

  @catch_up(edit connection, menu)
  @topics.push_unique(topic)
  send_notices(edit connection, menu, topic, @told.board.snapshot(menu, topic), [@told])
}

pub fn Screen.unsubscribe(edit self, topic: Topic) {
  claim every each: Topic {
    @topics.has(each) == (each != topic and (old @topics).has(each))
  }

  claim identical(@told, old @told)

  @topics.retain(each => each != topic)
}

// Sends what has changed on this screen since it was last told.
pub fn Screen.catch_up(edit self, edit connection: listener.Connection, menu: Menu) {
  // It's only sent the news for its own topics, from the board that it knew to the current one.
  claim before send_notices(_, _, topic, notices, _) {
    last current_board returned latest
      and (old @topics).has(topic)
      and notices == latest.board.news_since(old @told.board, menu, topic)
  }

  // It only moves on to that board once every one of its topics has been sent.
  claim if succeeds {
    last current_board returned latest
      and if latest.board.revision == old @told.board.revision {
        identical(@told, old @told)
      } else {
        identical(@told, latest)
          and every topic in @topics { send_notices(topic: topic) returned _ }
      }
  }

  claim @topics == old @topics

  current = current_board(menu)
  if current.board.revision == @revision() { return }
  for topic in @topics {
    news = current.board.news_since(@told.board, menu, topic)
    send_notices(edit connection, menu, topic, news, [@told, current])
  }

  @told = current
}

// `held` are the boards that the screen keeps meanwhile.
fn send_notices(
  edit connection: listener.Connection,
  menu: Menu,
  topic: Topic,
  notices: [Notice],
  held: [Frozen<SharedBoard>],
) {
  var batch = ""
  for index, notice in notices {
    batch.add(protocol.notice_line(menu, topic, notice))
    if batch.size >= batch_size or index == notices.size - 1 {
      backlog.while_holding(batch.size, held, () => connection.send(batch))
      batch.clear()
    }
  }
}
