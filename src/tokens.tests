fn pieces(message: Str) -> Text { tokenize(message).map(token => token.text).join("|") }

test pieces {
  ""                           => ""
  "open /a/b.txt: denied."     => "open|/a/b.txt|:|denied|."
  "main.go:12:5: bad"          => "main.go:12:5|:|bad"
  "(see f(x)), [::1]:80"       => "(|see|f(x)|)|,|[::1]:80"
  "build ./... in ..: no"      => "build|./...|in|..|:|no"
  "bind fe80:: failed!"        => "bind|fe80::|failed|!"
  "one\r\n  two:\n three"      => "one||two|:|three"
  `key "a: b", x='c d'`        => `key|"a: b"|,|x='c d'`
  `can't read 'it's here'`     => `can't|read|'it's here'`
  `got "a \" b" and b'c d'`    => `got|"a \" b"|and|b'c d'`
  `open "C:\temp\": denied`    => `open|"C:\temp\"|:|denied`
  `a 5" disk`                  => `a|5"|disk`
  `cut "short: here`           => `cut|"short: here`
  "no “a b” or `c d' or «e f»" => "no|“a b”|or|`c d'|or|«e f»"
}

test kind_of {
  "can't"               => :word
  "ENOENT"              => :word
  "Größe"               => :word
  "user_id"             => :name
  "java.io.IOException" => :name
  "E1001"               => :code
  "key='a'"             => :code
  "٤٢"                  => :code
  "-1.5s"               => :number
  "1,024"               => :number
  "app.yaml"            => :path
  "1.png"               => :path
  `C:\temp`             => :path
  "10.0.0.1:5432"       => :path
  ".."                  => :path
  `""`                  => :quoted
}

test "every token is found where it says, and nothing but space is left out" (message: Text) {
  var at = 0
  for token in tokenize(message) {
    expect message[at..token.start].is_blank()
    at = token.start + token.text.size
    expect message[token.start..at] == token.text
  }

  expect message[at..].is_blank()
}
