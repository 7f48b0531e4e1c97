const refunds = Pair { first: "approve", second: "prepare" }

fn post(duties: List<Text>, stand_in: Text? = none) -> Post { Post { duties, stand_in } }

// Describes each conflict in an office where only preparing and approving are forbidden.
fn conflicts_among(posts: List<(Text, Post)>) -> List<Text> {
  office = Office { posts: Map.of(posts, entry => entry), forbidden: [refunds] }
  office.conflicts().map(found => "{found.holder} without {found.absent else "nobody"}")
}

test "a pair is the same in either order, and needs two duties" {
  expect Pair.of("prepare", "approve") == refunds and Pair.of("approve", "prepare") == refunds
  expect Pair.of("approve", "approve") is none
}

test "an empty office, or one that keeps the duties apart, has no conflicts" {
  expect conflicts_among([]).is_empty()
  expect conflicts_among([("ann", post(["prepare"])), ("bo", post(["approve"]))]).is_empty()
}

test "standing in goes one way" {
  posts: List<(Text, Post)> = [
    ("ann", post(["prepare"], stand_in: "bo")),
    ("bo", post(["approve"])),
  ]
  expect conflicts_among(posts) == ["bo without ann"]
}

test "a stand-in doesn't inherit what the absent person covers for others" {
  chain: List<(Text, Post)> = [
    ("ann", post(["prepare"], stand_in: "bo")),
    ("bo", post(["file"], stand_in: "cy")),
    ("cy", post(["approve"])),
  ]
  expect conflicts_among(chain).is_empty()
}

test "two absences are never combined" {
  posts: List<(Text, Post)> = [
    ("ann", post(["prepare"], stand_in: "cy")),
    ("bo", post(["approve"], stand_in: "cy")),
  ]
  expect conflicts_among(posts).is_empty()
}

test "both keys pass to a stand-in, even one who has sent no form" {
  posts: List<(Text, Post)> = [("ann", post(["prepare", "approve"], stand_in: "bo"))]
  expect conflicts_among(posts) == ["ann without nobody", "bo without ann"]
}

test "a pair that's held every day isn't repeated for an absence" {
  posts: List<(Text, Post)> = [
    ("ann", post(["prepare"], stand_in: "bo")),
    ("bo", post(["prepare", "approve"])),
  ]
  expect conflicts_among(posts) == ["bo without nobody"]
}

test "two people who stand in for each other each have a conflict" {
  posts: List<(Text, Post)> = [
    ("ann", post(["prepare"], stand_in: "bo")),
    ("bo", post(["approve"], stand_in: "ann")),
  ]
  expect conflicts_among(posts) == ["bo without ann", "ann without bo"]
}

// ## Split cover

fn split(duties: List<Text>, main: Text?, handed: List<(Text, Text?)>) -> Post {
  Post { duties, stand_in: main, handed: Map.of(handed, entry => entry) }
}

test "a pair that's split between two stand-ins, or with nobody, passes to neither" {
  other: Text? = each(some("cy"), none)
  ann = split(["prepare", "approve"], "bo", [("approve", other)])
  expect conflicts_among([("ann", ann)]) == ["ann without nobody"]
}

test "a duty that's handed on meets its own stand-in's duties, and not the main one's" {
  ann = split(["prepare", "file"], "bo", [("prepare", "cy")])
  expect conflicts_among([("ann", ann), ("bo", post(["approve"])), ("cy", post(["approve"]))])
    == ["cy without ann"]
}

test "one absence can give two stand-ins the same pair" {
  ann = split(["prepare", "approve"], none, [("prepare", "bo"), ("approve", "cy")])
  expect conflicts_among([("ann", ann), ("bo", post(["approve"])), ("cy", post(["prepare"]))])
    == ["ann without nobody", "bo without ann", "cy without ann"]
}

test "a duty that's handed to the main stand-in by name joins the rest, in one conflict" {
  ann = split(["prepare", "approve"], "bo", [("approve", "bo")])
  expect conflicts_among([("ann", ann)]) == ["ann without nobody", "bo without ann"]
}

test "nobody can hand on a duty that isn't their own" {
  ann = split(["file"], "bo", [("prepare", "bo")])
  expect conflicts_among([("ann", ann), ("bo", post(["approve"]))]).is_empty()
}
