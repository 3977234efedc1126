// Makes two requests overlap for certain, where a simulation only might.
import sql
import tasks
import server/db { Db }
import server/scenarios { wait }
import server/test_db

// Where the first request stops. Either way it has made its decision, and hasn't committed.
pub type Pause = before_its_first_write | after_its_first_write

// Numbers the moments before and after each write from 0, as `Pause` does, and has the writer take
// the lock with that number. So whoever holds one of those locks can stop a writer there.
const add_gates: Sql = """
  do $do$ begin
    create sequence moments minvalue 0;
    create function gate() returns trigger language plpgsql as $$
    begin
      perform pg_advisory_xact_lock(0, nextval('moments')::int);
      return null;
    end $$;
    create trigger gate_before before insert or update on hold execute function gate();
    create trigger gate_after after insert or update on hold execute function gate();
    create trigger gate_before before update on copy execute function gate();
    create trigger gate_after after update on copy execute function gate();
    create trigger gate_before before update on card execute function gate();
    create trigger gate_after after update on card execute function gate();
    create trigger gate_before before update on account execute function gate();
    create trigger gate_after after update on account execute function gate();
    create trigger gate_before before update on branch execute function gate();
    create trigger gate_after after update on branch execute function gate();
  end $do$
  """

fn is_writer_at_gate() -> Bool {
  not test_db.rows("""
    select 1 from pg_locks join pg_database on pg_database.oid = database
    where datname = current_database() and locktype = 'advisory' and not granted
    """)
    .is_empty()
}

// Long enough for a request, or for the expiry job to notice a deadline.
const turn = 3.5s

// Starts `first`, starts `second` while that's paused, and lets `first` go on once `second` has
// finished or is waiting for it. `first` has to write, and a scene can only do this once.
pub fn run<A: Owned, B: Owned>(
  pause: Pause,
  first: concurrent fn() -> A,
  second: concurrent fn() -> B,
) -> (A, B) {
  with db.Pool = db.new_pool(), Db = test_db.of_scene() {
    _ = db.execute("{add_gates}")
    (_, a, b) = tasks.all(
      () => db.transaction_no_retry(tx => {
        // This is repeated because a transaction that's idle for 3 s is ended.
        for _ in 0..4 {
          tx.execute("select pg_advisory_xact_lock(0, {Int(pause)}::int)")
          wait(turn / 2)
        }
      }),
      () => {
        wait(100ms)
        first()
      },
      () => {
        wait(turn)
        expect is_writer_at_gate()
        second()
      },
    )
    (a, b)
  }
}
