// Why a mattress came back.
pub table ReturnReason | label: Str {
  too_firm             | "Too firm"
  too_soft             | "Too soft"
  too_hot              | "Too hot"
  pain                 | "Aches or pain"
  fault                | "Faulty or damaged"
  other                | "Another reason"
}
