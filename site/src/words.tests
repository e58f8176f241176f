import ./rules/board { Deed }

fn told(deed: Deed, front: Int) -> Text {
  narrate(Event { rider: :otto, deed, lap: 0, phase: :passing, front, seen_to: 0 })
}

test told {
  :peeked, 3                 => "Otto peeked at rings 4–9."
  :peeked, 27                => "Otto peeked at rings 28–30."
  :peeked, 29                => "Otto peeked at ring 30."
  :swapped(:you, 0, 3), 0    => "Otto swapped with you, for horse 4."
  :swapped(:mabel, 2, 1), 0  => "Otto swapped with Mabel, for horse 2."
  :stayed, 0                 => "Otto stayed put."
  :took([:iron]), 0          => "Otto took an iron ring."
  :took([:brass]), 0         => "Otto took a brass ring!"
  :took([:iron, :iron]), 0   => "Otto took two iron rings."
  :took([:brass, :brass]), 0 => "Otto took two brass rings!"
  :took([:iron, :brass]), 0  => "Otto took iron, then brass!"
  :took([:brass, :iron]), 0  => "Otto took brass, then iron!"
  :fumbled, 0                => "Otto reached for two and fumbled."
  :let_go, 0                 => "Otto let it go by."
}
