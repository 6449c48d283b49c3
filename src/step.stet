// What an operator, or bad luck, can do to a cluster.
import ./command { Command, Member }
import ./features { Release }
import ./network { Time, Weather }

pub type Step =
  | request(Command)                        // It goes to the leader.
  | join(member: Member, release: Release)  // It starts the node, and makes the request.
  | install(member: Member, release: Release)
  | force(member: Member, release: Release)
  | crash(Member)
  | start(Member)
  | elect(Member)
  | partition(List<Member>)
  | heal
  | network(Weather)
  | wait(Time)
  | status  // This only looks.
