// Who did what. None of this affects the rules.
import ./kitchenware { Container, Lid }

pub table getaway(lid: Lid) -> Str {
  :amber   => "run off"
  :bamboo  => "steam off"
  :cork    => "pop out"
  :dented  => "wobble off"
  :elastic => "twang away"
  :foil    => "rustle off"
  :glass   => "slip away"
  :hinged  => "flap away"
  :iron    => "clank off"
}

pub table offense(lid: Lid) -> Str {
  :amber   => "It used to be colorless."
  :bamboo  => "The smell never came out."
  :cork    => "Last time it took pliers."
  :dented  => "That's how it got the dent."
  :elastic => "It gets clingy."
  :foil    => "Sparks flew, in the microwave."
  :glass   => "Some things shouldn't be seen."
  :hinged  => "It becomes unhinged."
  :iron    => "They know what they did."
}

pub table lid_plea(lid: Lid) -> Str {
  :amber   => "It has served since 1974."
  :bamboo  => "It warps when it sulks."
  :cork    => "It bottles things up."
  :dented  => "It took a fall for us."
  :elastic => "It's about to snap."
  :foil    => "It crumples so easily."
  :glass   => "It was a wedding present."
  :hinged  => "It's finally opening up."
  :iron    => "It holds a heavy grudge."
}

pub table container_plea(container: Container) -> Str {
  :jam     => "It had a sticky breakup."
  :kimchi  => "It's turning sour."
  :lunch   => "It has a long commute."
  :mystery => "We mustn't anger it."
  :noodle  => "It's been strung along."
  :pie     => "It's had only crumbs."
  :rice    => "It's been burned before."
  :soup    => "It's been frozen out."
  :tea     => "It might spill everything."
}
