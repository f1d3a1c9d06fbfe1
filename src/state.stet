// The stored data, and the rules that every change to it follows.
import server/saved_state { Tx }
import server/store
import ./vinyl { Roll }

// `in_stock` finds the rolls that can still be cut, by color and batch.
pub data RollIndexes { in_stock: store.Index<(Text, Text)> }

pub RollIndexes is store.Indexes<Text, Roll> {
  fn add_keys(edit self, _id: Text, roll: Roll) {
    if roll.is_in_stock() { @in_stock.add((roll.color, roll.batch)) }
  }
}

pub type State { pub rolls: store.Table<Text, Roll, store.InMemory, RollIndexes> = store.Table() }
pub State is store.Tables

pub const database = saved_state.Database<State>.new()

pub State is saved_state.Stored {
  keeps_members = true

  // This runs after every change, whichever route made it. If a rule is broken, nothing is saved.
  fn rules(before: State, after: State, edit tx: Tx) {
    // A new table won't compile until it's listed here.
    State { rolls } = after

    tx.guard_rule("a roll stays the same vinyl", rolls.all_changes(before.rolls, is_same_vinyl))
  }
}

fn is_same_vinyl(_id: Text, old_roll: Roll?, new_roll: Roll?) -> Bool {
  was = old_roll else return true
  new_roll is some(roll) and roll == Roll { ..was, used: roll.used, is_retired: roll.is_retired }
}
