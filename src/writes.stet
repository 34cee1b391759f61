// The rules about what's in a log: only writes that were sent, and each of those once.
import ./conduct { agree, may_step }
import ./history { History, is_sound }
import ./protocol { Entry, Message, ServerId }
import ./safety { is_history_of }
import ./server { Input, Server }
import ./tracking { is_true_input, recorded, tracks }

pub spec fn is_clean(log: [Entry], sent: [Message]) -> Bool {
  every i, entry in log {
    if entry is :assign(write) {
      sent.has(:write(write)) and every j in 0..i {
        if log[j] is :assign(other) { other.id != write.id }
      }
    }
  }
}

pub spec fn stores_writes_once(servers: Map<ServerId, Server>, sent: [Message]) -> Bool {
  every _, server in servers {
    if server.replica is some(replica) { is_clean(replica.log, sent) }
  }
}

// The invariant that this follows from.
pub spec fn has_clean_logs(history: History, sent: [Message]) -> Bool {
  every _, era in history.eras { is_clean(era.log, sent) }
}

proof fn start_is_clean(start: [Entry], log: [Entry], sent: [Message]) {
  require is_clean(log, sent), agree(start, log, start.size)
  claim is_clean(start, sent)
}

// Only a head adds a write, and a new era begins with the start of an earlier log.
pub proof fn step_keeps_logs_clean(
  history: History,
  before: Server,
  after: Server,
  sent: [Message],
  input: Input,
) {
  require has_clean_logs(history, sent), tracks(history, before), is_true_input(history, input)
  require may_step(before, after, input), if input is :message(_, message) { sent.has(message) }
  claim has_clean_logs(recorded(history, before, after), sent)

  now = after.replica else return
  if before.replica is some(was) and was.config.id.epoch == now.config.id.epoch {
    start_is_clean(was.log, history.eras[was.config.id].log, sent)
    prove if now.position == 0 { is_clean(now.log, sent) }
  } else if before.snapshot is some(snapshot) {
    start_is_clean(now.log, history.eras[snapshot.config.id].log, sent)
  }
}

pub proof fn servers_are_clean(history: History, servers: Map<ServerId, Server>, sent: [Message]) {
  require is_history_of(history, servers, sent), has_clean_logs(history, sent)
  claim stores_writes_once(servers, sent)
}
