// place-names RULES [--region ID]
//
// Reads the rules and both registers, and prints the report. CYRILLIC_URL and LATIN_URL say where
// the registers are, and CYRILLIC_TOKEN and LATIN_TOKEN are their tokens, if they need any.
import cli
import error
import io
import settings
import system
import tasks
import web
import ./alphabet { Alphabet }
import ./api { Depth, Excerpt, Server }
import ./pairing { Inputs }
import ./register { Register }
import ./report { Report }
import ./rulebook { Rulebook }
import ./survey { Listings, next_listings }

// Pairs the Cyrillic place register at CYRILLIC_URL with the Latin one at LATIN_URL.
data Options {
  rules: cli.File,  // the ministry's conversion tables and exceptions, in JSON
  all: Bool,        // also list the correct pairs, and the entries that weren't compared
  json: Bool,       // print the report as JSON
  region: Text?,    // check only the region of the Cyrillic top place with this id
}

Options is cli.Cli { rules as "RULES", region as "--region ID" }

table Trouble         | exit_code: u8 {
  bad_setup           | 2
  unreadable_register | 3
  lost_output         | 4
}

data Failure { trouble: Trouble, message: Text }

fn read_rules(file: cli.File) -> Rulebook {
  text = io.read_text(file.path()) catch e { fail Failure { trouble: :bad_setup, message: "{e}" } }

  // Some editors begin a UTF-8 file with a byte-order mark.
  Rulebook.parse(text.trim_prefix("\u{feff}")) catch e {
    fail Failure { trouble: :bad_setup, message: "in the rules: {e.message}" }
  }
}

// Takes the names of the two environment variables. A server needn't have a token.
fn server_from(url_name: Literal, token_name: Literal) -> Server {
  url = settings.url(url_name) else fail error.other("{url_name} isn't set")
  Server(url, if settings.has(token_name) { web.bearer_from_env(token_name, url) } else { none })
}

// Reads more of one register, and says which in any failure.
fn fetch(
  side: Alphabet,
  server: Server,
  known: Excerpt,
  parents: [Size?],
  depth: Depth,
) -> Excerpt {
  claim if succeeds {
    any Server.read_more(_, from, under, down_to) returned part {
      identical(part, result) and identical(from, known) and under == parents and down_to == depth
    }
  }

  more = server.read_more(known, parents, depth) catch e { fail unreadable(side, e.message) }

  // The Latin register may be empty, since the work may not have begun.
  if side is :cyrillic and more.found.places.is_empty() { fail unreadable(side, "it's empty") }
  more
}

fn fetch_whole(side: Alphabet, server: Server) -> Register {
  claim if succeeds {
    any Server.read_more(_, known, parents, depth) returned whole {
      known.found.places.is_empty()
        and parents is [none]
        and depth is :all_levels
        and identical(whole.found, result)
    }
  }

  fetch(side, server, Excerpt(), [none], :all_levels).found
}

// Reads all that the region's findings depend on. Returns that, and its top place's position.
fn fetch_region(servers: (Server, Server), rules: Rulebook, id: Str) -> (Inputs, Size) {
  claim if succeeds { Server.read_more never failed }
  claim if succeeds {
    result.0.cyrillic.places.get(result.1) is some(place)
      and place.parent is none
      and place.id == id
  }

  // Each excerpt is on the side it was read for, and nothing more is needed of either.
  claim if succeeds {
    any next_listings(inputs, top, unread) returned next {
      next.is_empty()
        and identical(inputs, result.0)
        and top == result.1
        and (any fetch(side, _, _, _, _) returned part {
          side is :cyrillic
            and identical(part.found, inputs.cyrillic)
            and part.unread == unread.cyrillic
        })
        and any fetch(side, _, _, _, _) returned part {
          side is :latin and identical(part.found, inputs.latin) and part.unread == unread.latin
        }
    }
  }

  var cyrillic = Excerpt(), latin = Excerpt()
  var parents: (List<Size?>, List<Size?>) = ([none], [none])
  loop {
    (cyrillic, latin) = tasks.all(
      () => fetch(:cyrillic, servers.0, cyrillic, parents.0, :one_level),
      () => fetch(:latin, servers.1, latin, parents.1, :one_level),
    )
    top = cyrillic.found.places.find_where(place => place.parent is none and place.id == id)
      else fail Failure {
        trouble: :bad_setup,
        message: "no Cyrillic top place has the id \"{id}\"",
      }

    inputs = Inputs { cyrillic: cyrillic.found, latin: latin.found, rules }
    unread = Listings { cyrillic: copy cyrillic.unread, latin: copy latin.unread }
    next = next_listings(inputs, top, unread)
    if next.is_empty() { return (inputs, top) }

    parents = (next.cyrillic.map(at => some(at)), next.latin.map(at => some(at)))
  }
}

fn unreadable(side: Alphabet, reason: Str) -> Failure {
  Failure {
    trouble: :unreadable_register,
    message: "can't read the {side.title} register: {reason}",
  }
}

// Returns the exit code.
fn run(options: Options) -> u8 {
  // The registers are compared only if both were read, and each is on the side it was read for.
  claim before Report.new(inputs, _, top) {
    if options.region is none {
      top is none
        and (any fetch_whole(side, _) returned whole {
          side is :cyrillic and identical(whole, inputs.cyrillic)
        })
        and any fetch_whole(side, _) returned whole {
          side is :latin and identical(whole, inputs.latin)
        }
    }
  }

  // A region's report is of the place that was asked for, and of what was read for it.
  claim before Report.new(inputs, _, top) {
    if options.region is some(asked) {
      any fetch_region(_, _, id) returned part {
        id == asked and identical(part.0, inputs) and top == part.1
      }
    }
  }

  // No report passes the move, or calls an entry extra, without a place to check it against.
  claim before Report.new(inputs, _) { inputs.cyrillic.places.any(place => place.parent is none) }

  // What's printed is that report, and the exit code is 0 just if it has no problems.
  claim before io.write_stdout(text) {
    any Report.new(_, lists_all) returned report {
      lists_all == options.all
        and text == (if options.json { report.as_json() } else { report.as_text() }).bytes
    }
  }

  claim if succeeds {
    io.write_stdout returned _
      and any Report.new(_, _) returned report {
        result == if report.problems == 0 { 0 } else { 1 }
      }
  }

  rules = read_rules(options.rules)
  servers = (
    server_from("CYRILLIC_URL", "CYRILLIC_TOKEN"),
    server_from("LATIN_URL", "LATIN_TOKEN"),
  ) catch e {
    fail Failure { trouble: :bad_setup, message: "{e}" }
  }

  outcome = if options.region is some(id) {
    (inputs, top) = fetch_region(servers, rules, id)
    Report(inputs, options.all, top)
  } else {
    (cyrillic, latin) =
      tasks.all(() => fetch_whole(:cyrillic, servers.0), () => fetch_whole(:latin, servers.1))
    prove cyrillic.places[0].parent is none

    Report(Inputs { cyrillic, latin, rules }, options.all)
  }

  io.write_stdout(if options.json { outcome.as_json() } else { outcome.as_text() }) catch e {
    fail Failure { trouble: :lost_output, message: "the report is incomplete: {e}" }
  }

  if outcome.problems == 0 { 0 } else { 1 }
}

fn main() -> u8 {
  options = cli.read<Options>("place-names", reject_repeats: true) catch e { return cli.report(e) }
  run(options) catch e {
    io.report(e.trouble.exit_code, "place-names: {system.unquoted_line(e.message)}")
  }
}
