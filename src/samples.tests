// Values that several modules' tests share.
import ./protocol { Chain, Config, ConfigId, ServerId, Write }

// These count from 1, as the servers' names do.
pub fn a(number: Int) -> ServerId { ServerId { chain: 0, number: number - 1 } }
pub fn b(number: Int) -> ServerId { ServerId { chain: 1, number: number - 1 } }

pub fn config_of(chain: Chain, epoch: Size, numbers: [Int], inherited: Size = 1) -> Config {
  members = numbers.map(number => ServerId { chain, number: number - 1 })
  Config { id: ConfigId { chain, epoch }, members, inherited }
}

pub fn sample_write(id: Size) -> Write { Write { id, circuit: id, customer: "acme" } }
