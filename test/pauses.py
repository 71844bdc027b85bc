"""Stops an order or a release partway through, with a lock in the server's database.

A pause adds its own trigger and drops it afterward, so none depends on what ran before it.
"""
import concurrent.futures
import dataclasses
import os
import subprocess
import time

PSQL = ["psql", "-qAtX", "-v", "ON_ERROR_STOP=1", os.environ["DATABASE_URL"]]


@dataclasses.dataclass
class Pause:
    """`lock` is held while the request waits. A trigger runs `action` before the first `event`, if any."""

    name: str
    lock: str = "perform pg_advisory_xact_lock(0)"
    event: str = ""
    action: str = ""

    def run(self, request, change):
        """Makes the change while the request waits. Returns its reply, and how often the event came."""
        with (concurrent.futures.ThreadPoolExecutor() as pool,
              subprocess.Popen(PSQL, stdin=subprocess.PIPE, stdout=subprocess.PIPE, text=True) as psql):
            def ask(sql):
                print(sql, file=psql.stdin, flush=True)
                return psql.stdout.readline().strip()

            assert ask(f"{self.set_up()}; begin; do $$ begin {self.lock}; end $$; select 'held';") == "held"
            pending = pool.submit(request)
            while ask("select count(*) from pg_locks where pg_backend_pid() = any(pg_blocking_pids(pid));") == "0":
                assert not pending.done(), pending.result()
                time.sleep(0.01)
            change()
            assert ask("commit; select 'released';") == "released"

            reply = pending.result()
            events = int(ask("select case when is_called then last_value else 0 end from pause.events;"))
            assert ask("drop schema pause cascade; select 'dropped';") == "dropped"
        return reply, events

    def set_up(self):
        # The events are counted by a sequence, since a rollback doesn't undo that.
        statements = ["set client_min_messages = warning", "create schema pause", "create sequence pause.events"]
        if self.event:
            statements += [
                f"""create function pause.act() returns trigger language plpgsql as $$
                    begin
                      if nextval('pause.events') = 1 then {self.action}; end if;
                      return new;
                    end $$""",
                f"create trigger pause before {self.event} execute function pause.act()",
            ]
        return "; ".join(statements)


WAIT = "perform pg_advisory_xact_lock_shared(0)"
START_AGAIN = f"{WAIT}; raise serialization_failure"
ORDERING, CUTTING_LINES = "insert on rental_order", "update of released on rental_line"

# After one of these, the request starts its transaction again, as if it hadn't begun.
BEFORE_ORDERING = Pause("before ordering", event=ORDERING, action=START_AGAIN)
BEFORE_RELEASING = Pause("before releasing", event=CUTTING_LINES, action=START_AGAIN)

# At one of these, the request has made its first checks, and goes on afterward.
WHILE_ORDERING = Pause("while ordering", lock="lock table rental_order in share mode")
WHILE_RELEASING = Pause("while releasing", event=CUTTING_LINES, action=WAIT)


def at_line(line):
    return Pause(f"at line {line}", lock=f"perform from rental_line where id = {line} for update")
