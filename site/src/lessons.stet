// What the guide says about each discovery, in words that can be read aloud to a child.
import ./rules/discovery { Discovery, hover_seconds }

pub data Lesson { title: Text, challenge: Text, question: Text, answer: Text }

pub table lesson(discovery: Discovery) -> Lesson {
  :sinking    => Lesson {
    title: "Sink a diver",
    challenge: "Press the bottle, and keep pressing until somebody reaches the street.",
    question: "Nobody touches the diver. So what changes?",
    answer: "The bubble! Water won’t squash, but air will. A smaller bubble pushes aside less water, and a thing only floats if it can push aside its own weight.",
  }
  :one_by_one => Lesson {
    title: "Send all five down",
    challenge: "Keep squeezing until nobody is left at the top.",
    question: "Is Pip squeezed harder than Bruno?",
    answer: "No. The water passes the same squeeze to everyone. They leave one by one because some have more air to spare than others.",
  }
  :lifting    => Lesson {
    title: "Lift a treasure",
    challenge: "Land Mabel’s hook on an ornament. Then stop squeezing, and see if she brings it up.",
    question: "A diver has no engine. What does the lifting?",
    answer: "The water does. When the bubble swells again it pushes more water aside, and the water pushes back. Any push that’s left over can carry a passenger.",
  }
  :warming    => Lesson {
    title: "Warm someone home",
    challenge: "Send Bruno down for the bell, and he’ll be stuck there. Then warm the water.",
    question: "Why doesn’t he come back by himself?",
    answer: "All the water above him is squeezing his bubble too. Too deep, and it can’t swell enough. Warm air takes more room, and that sets him free.",
  }
  :delivering => Lesson {
    title: "Light a window",
    challenge: "The round signs show what belongs where. Drag a floating diver over its ornament’s doorstep, once that’s clear, and tap the ornament to drop it.",
    question: "The cat is lighter than any diver. Why does it sink?",
    answer: "It has no bubble, so it pushes aside very little water. Floating isn’t about being light. It’s about being light for your size.",
  }
  :trimming   => Lesson {
    title: "Make Bruno go first",
    challenge: "With Bruno at the top and his hook empty, trim his bubble right down. Then sink him while Pip still floats.",
    question: "Bruno weighs the same as before. Why is he first now?",
    answer: "With less air he was only just floating, so the gentlest squeeze tips the scales. A submarine dives the same way, by swapping air for water.",
  }
  :teamwork   => Lesson {
    title: "Raise the horse",
    challenge: "Nobody can lift it alone. Drag one big diver under another to hook them, give both plenty of air, and send them down over the horse.",
    question: "Two divers weigh more than one. How does that help?",
    answer: "Each one pushes aside more than its own weight, and what they have to spare adds up. Sunken ships are raised like this, with many bags of air.",
  }
  :hovering   => Lesson {
    title: "Hover like a fish",
    challenge: "Squeeze and ease off to keep a diver from touching the top or the bottom for {hover_seconds} seconds.",
    question: "Why won’t it stay still?",
    answer: "Slip down a little and the bubble shrinks, so you sink faster. Drift up and it swells, so you rise faster. Many fish have a bubble inside, and the same trouble.",
  }
  :restoring  => Lesson {
    title: "Light the avenue",
    challenge: "Put all five ornaments back where they belong.",
    question: "So why does a great steel ship float?",
    answer: "It’s mostly air, like a diver. It settles into the sea until it has pushed aside its own weight of water, and there it stays.",
  }
}
