// Saves the sums, unless --out names a file that mustn't be replaced. This is a part of main, which
// is the only module that may use files.
part of main

fn save_spectra(out: Path, combined: Combined) {
  save_unless_protected(out, combined) catch io.Error(e) {
    fail output_failed("couldn't save the spectra: {e.unquoted()}")
  }
}

fn save_unless_protected(out: Path, combined: Combined) {
  if protection_of(out) is some(protected) {
    fail bad_input("--out names {protected.description}, which won't be overwritten")
  }

  io.save_or_print(out, add => write_spectra(combined, add))
}

// How much of an existing output is looked at for signs of a raw file.
const head_size = 4096

// Why the output mustn't be replaced.
table Protected   | description: Str {
  ore_file        | "an .ore file"
  binary_file     | "a binary file that may be a damaged .ore file"
  standard_output | "the file that standard output goes to"
}

spec fn shows_a_raw_sign(name: Str, contents: [u8]) -> Bool {
  name.lower_ascii().ends_with(".ore")
    or contents.starts_with("ORES")
    or any at in 0..min(contents.size, 4096) { contents[at] == 0 }
}

// Two kinds of regular file are protected: one that may be raw, and the one that standard output
// goes to, since what's printed there would be lost.
//
// A raw file is known by the file itself and not by the list of inputs, since `-o *.ore` takes one
// for the output without naming it as an input. Damage can spoil a signature, so the name counts
// too, and so does a zero byte, which every record has and no CSV does.
fn protection_of(path: Path) -> Protected? {
  claim never uses files except [files.read]

  // A file is left unprotected only if there's no regular file there, or it shows none of the
  // signs.
  claim every contents: List<u8> {
    if succeeds and result is none and io.holds(path.display(), contents) {
      (any io.stat(looked_at) returned found {
        looked_at == path and not (found is some(stat) and stat.kind == :file)
      }) or not shows_a_raw_sign(path.display(), contents)
    }
  }

  // A regular file is left unprotected only if it isn't standard output's, or the path is a
  // symbolic link. This claim lets off every such link, but the code lets off only one to the
  // stream, which a save writes through. That an ordinary link is refused is only tested, in
  // test/real_outputs.py.
  claim if succeeds and result is none {
    (any io.stat(looked_at) returned found {
      looked_at == path and not (found is some(stat) and stat.kind == :file)
    })
      or io.is_same_file(path, stdout_path()) returned false
      or any file_details.metadata(looked_at, follow) returned found {
        looked_at == path and not follow and found is some(own) and own.kind == :link
      }
  }

  stat = io.stat(path) else return none
  if stat.kind != :file { return none }
  if path.display().lower_ascii().ends_with(".ore") { return :ore_file }
  if io.is_same_file(path, stdout_path()) and not is_stream_link(path) { return :standard_output }

  file = io.open(path)
  head = file.read_exact(0, min(file.size(), head_size)) else fail file.error(:changed)
  if head.starts_with(ore_file.signature) { return :ore_file }
  if head.has(0) { :binary_file } else { none }
}

fn stdout_path() -> Path { "/dev/stdout" }

// Whether this is a link that stands for an open stream, as /dev/stdout does, or leads straight to
// one. Any other link is just another name for its file.
fn is_stream_link(path: Path) -> Bool {
  own = file_details.metadata(path, follow: false) else return false
  own.kind == :link
    and (is_stream_name(path.display()) or is_stream_name(file_details.link_target(path)))
}

// The system names a process's open streams in three ways: /dev/stdout and its kin, /dev/fd/N, and
// on Linux /proc/PID/fd/N, to which the other two lead.
fn is_stream_name(name: [u8]) -> Bool {
  name.starts_with("/dev/std") or name.starts_with("/dev/fd/") or name.starts_with("/proc/")
}
