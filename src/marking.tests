import ./samples { add_words, course_with, skills }

fn marked(written: Str, taught: Str) -> Text {
  var course = course_with("a=AE a_e=EY c=K d=D ea=IY ea=EH f=F é=EY i=IH k=K p=P r=R sh=SH")
  add_words(edit course, "ship=SH.IH.P cake=K.EY.K café=K.AE.F.EY read=R.IY.D read=R.EH.D")
  word = verdict.look_up(course, writing.spelling_of(written) else panic("it isn't a word"))
  mark_word(written, word, 0, skills(taught))
    .map(piece => match piece.mark {
      :taught => piece.text
      :needs_teaching => "[{piece.text}={piece.sounds else "?"}]"
      else => "{piece.text}:{piece.mark.name}"
    })
    .join(" ")
}

test marked {
  "SHip", "i=IH p=P"            => "[SH=SH] i p"
  "s\u{AD}hip", "i=IH"          => "[s\u{AD}h=SH] i [p=P]"
  "Ship", "ship"                => "Ship:taught_whole"
  "Shop", "shop"                => "Shop:unknown"
  "cake", "a=AE c=K k=K"        => "c [a=EY] k [e=]"
  "cafe\u{301}", "a=AE c=K f=F" => "c a f [e\u{301}=EY]"
  "read", "r=R ea=IY d=D"       => "r [ea=EH] d"
  "read", "r=R ea=EH d=D"       => "r [ea=IY] d"
}
