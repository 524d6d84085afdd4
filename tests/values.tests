// Paths, numbers and quoted values, which have to reach the full wording unchanged.

import onemessage { condense_siblings }
import ./helpers/wordings { full }

test "a value stays with its label" {
  expect full(["retries: 3", "exit code: 3"]) == "retries: 3: exit code: 3"
  expect full(["log level: error", "bad setting"]) == "log level: error: bad setting."
  expect full(["call (code: 5, error: busy)", "timeout"]) == "Call (code: 5, error: busy): timeout."
}

test "a value that's a part of another stays" {
  expect full(["wait 40: status 404", "status 404"]) == "wait 40: status 404"
  expect full(["open /etc/a", "open /etc/a.yml", "denied"])
    == "Open /etc/a: open /etc/a.yml: denied."
}

test "no mark sticks to a value and changes it" {
  expect full(["read /etc/ (busy). Giving up", "busy"]) == "Read /etc/; Giving up: busy."
  expect full(["read . (busy). Giving up", "busy"]) == "Read .; Giving up: busy."
  expect full(["read /etc/a (busy)! Giving up", "busy"]) == "Read /etc/a; Giving up: busy."
  expect full(["read /etc/a (busy)!! Giving up", "busy"]) == "Read /etc/a; Giving up: busy."
  expect full(["bind fe80::", "busy"]) == "bind fe80:: : busy."
  expect full(["call (bind fe80:: (busy): retry)", "busy"]) == "Call (bind fe80:: : retry): busy."
  expect condense_siblings([], [["bind fe80::", "listen", "busy"], ["busy"]]).full
    == "busy (2 failures: bind fe80:: : listen)."
}
