#!/bin/sh
# Proves a program whose own claims rest on the package's, for a record of its own. That proves the
# package again as an importer does: by stricter rules, and without proofs/found/. It takes minutes,
# so the gate leaves it out. Run it from the project's top after you change a proof.
set -e
package=$PWD
folder=$(mktemp -d)
trap 'rm -rf "$folder"' EXIT
stet new "$folder/app" tool empty
cd "$folder/app"
stet add "$package" my/rangemode
cat > src/main.stet <<'END'
import my/rangemode {
  Counted, Sequence, Share, Standings, is_above, outranks, ranking_bytes_of, table_bytes_of, tally_of,
  total_of,
}

data Chord { root: Text, is_minor: Bool }

fn commonest(song: [Chord], budget: Size) -> Counted<Chord>? {
  claim succeeds
  claim if succeeds and result is some(mode) {
    mode.count == tally_of(song, mode.value, 0, song.size) and every chord in song {
      chord == mode.value or outranks(song, mode.value, chord, 0, song.size)
    }
  }

  Sequence<Chord>.new(song, budget).mode(0, song.size)
}

fn frequent(song: [Chord], share: Share) -> List<Counted<Chord>> {
  claim if succeeds {
    every chord in song {
      if is_above(tally_of(song, chord, 0, song.size), share, song.size) {
        any counted in result { counted.value == chord }
      }
    }
  }

  Sequence<Chord>.new(song, 0).share_index(share).above(0, song.size)
}

fn block_size(song: [Chord], budget: Size) -> Int {
  claim table_bytes_of(song, result) <= budget
  claim every smaller in 1..result { table_bytes_of(song, smaller) > budget }

  Sequence<Chord>.new(song, budget).block_size()
}

fn top_three(song: [Chord], budget: Size, dull: [Chord]) -> Standings<Chord> {
  claim succeeds
  claim if succeeds { result.total == total_of(song, dull, 0, song.size) }
  claim if succeeds {
    result.leaders.size <= 3 and every leader in result.leaders {
      not dull.has(leader.value) and leader.count == tally_of(song, leader.value, 0, song.size)
    }
  }

  Sequence<Chord>.new(song, 0).ranking(3, budget, dull).standings(0, song.size)
}

fn frequent_apart_from(song: [Chord], dull: [Chord], share: Share) -> Standings<Chord> {
  spec total = total_of(song, dull, 0, song.size)
  claim succeeds
  claim if succeeds {
    every chord in song {
      (any leader in result.leaders { leader.value == chord })
        == (not dull.has(chord) and is_above(tally_of(song, chord, 0, song.size), share, total))
    }
  }

  Sequence<Chord>.new(song, 0).ranking(1, 10, dull).above(0, song.size, share)
}

fn ranking_block_size(song: [Chord], budget: Size, dull: [Chord]) -> Int {
  claim if succeeds { ranking_bytes_of(song, 3, dull, result) <= budget }

  Sequence<Chord>.new(song, 0).ranking(3, budget, dull).block_size()
}

fn main() {
  song = [Chord { root: "A", is_minor: true }]
  _ = (commonest(song, 10), frequent(song, Share(1, 4)), block_size(song, 10))
  _ = (top_three(song, 10, []), ranking_block_size(song, 10, []))
  _ = frequent_apart_from(song, [], Share(1, 4))
}
END
stet prove --thorough --fresh
