// Spots names that a client may well be using for one thing. It can only be a suggestion, since a
// visitor is a guest at a festival, but not in a hospital.
import ./english

const families: List<Text> = [
  "customer client buyer shopper",
  "member borrower reader subscriber",
  "visitor guest attendee patron",
  "pupil student learner trainee",
  "teacher tutor instructor lecturer trainer",
  "employee worker staff",
  "supplier vendor seller",
  "doctor physician",
  "vet veterinarian",
  "author writer",
  "class lesson",
  "booking reservation",
  "appointment consultation",
  "order purchase",
  "invoice bill",
  "product item article",
  "film movie",
  "screening showing",
  "shop store branch outlet",
  "venue location site",
  "car vehicle",
  "bike bicycle",
  "pet animal",
  "medicine medication drug",
  "company firm business organisation organization",
  "task job",
]

pub fn are_alike(a: Str, b: Str) -> Bool {
  (one, other) = (english.noun(a), english.noun(b))
  one == other or families.any(family => {
    members = family.words().list()
    members.has(one) and members.has(other)
  })
}
