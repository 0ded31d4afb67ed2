// The survey that the page opens with. Its people and places are made up.
import ./rules/survey { Block, Custodian, Purpose, Question, Survey }

const custodians: List<Custodian> = [
  Custodian {
    id: 1,
    name: "The marae office",
    contact: "Call in on a weekday morning, and ask for the secretary.",
  },
  Custodian {
    id: 2,
    name: "Kāhui kaumātua",
    contact: "Speak to any of the kaumātua, or come to the monthly hui.",
  },
  Custodian { id: 3, name: "The river project team", contact: "Write to awa@example.org." },
]

const purposes: List<Purpose> = [
  Purpose { id: 1, words: "To send you the results, and invite you to the hui" },
  Purpose { id: 2, words: "To pass on whānau knowledge of the awa to our mokopuna" },
  Purpose { id: 3, words: "To decide which parts of the awa to restore first" },
  Purpose { id: 4, words: "To report totals, with no names, to the regional council" },
]

const names = Block {
  id: 1,
  title: "Ko wai koe? About you",
  purpose: 1,
  custodian: 1,
  keeping: "Until the results hui, then shredded",
  questions: [
    Question { id: 1, prompt: "What is your name?" },
    Question { id: 2, prompt: "Which hapū or iwi do you belong to?" },
    Question { id: 3, prompt: "How can we reach you?" },
  ],
}

const knowledge = Block {
  id: 2,
  title: "Kōrero tuku iho: what your whānau knows",
  purpose: 2,
  custodian: 2,
  keeping: "For as long as your whānau wishes",
  questions: [
    Question { id: 1, prompt: "Where did your whānau gather kai, and in which seasons?", lines: 3 },
    Question {
      id: 2,
      prompt: "Who may hear this kōrero?",
      kind: :tick_one,
      options: "Only my whānau\nOur hapū\nAnyone who asks the kaumātua",
    },
    Question {
      id: 3,
      prompt: "Draw the places that you'd like to be remembered.",
      kind: :drawing,
      lines: 5,
    },
  ],
}

const river = Block {
  id: 3,
  title: "Te awa: the river today",
  purpose: 3,
  custodian: 3,
  keeping: "Five years",
  questions: [
    Question {
      id: 1,
      prompt: "How healthy is the awa near you?",
      kind: :tick_one,
      options: "Very poor\nPoor\nFair\nGood\nThriving",
    },
    Question {
      id: 2,
      prompt: "What should we work on first?",
      kind: :tick_any,
      options: "Planting the banks\nFencing out stock\nFish passage\nRubbish",
    },
    Question { id: 3, prompt: "What changes have you noticed?", lines: 2 },
  ],
}

const visits = Block {
  id: 4,
  title: "Using the river",
  purpose: 4,
  custodian: 3,
  keeping: "Five years",
  questions: [
    Question {
      id: 1,
      prompt: "How often do you go to the awa?",
      kind: :tick_one,
      options: "Most days\nMost weeks\nNow and then\nNever",
    },
  ],
}

pub const example = Survey {
  title: "Our awa, our whānau",
  introduction: "Tēnā koe. We're asking whānau about the river, so that we can plan its care together. Taking part is up to you, and you can skip any question.",
  consent_keeper: 1,
  custodians,
  purposes,
  blocks: [names, knowledge, river, visits],
}
