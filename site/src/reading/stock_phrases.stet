// The phrases that mails and issue forms come with, in lower case and without end punctuation.
import ./fields

// What follows one of these is about the mail, the sender or their setup, and not about the bug.
pub const particulars: List<Text> = fields.platform_fields + [
  "sent", "date", "to", "cc", "bcc", "reply-to", "importance", "message-id", "mime-version",
  "content-type", "name", "email", "e-mail", "contact details", "operating system", "platform",
  "os version", "browser version", "severity", "priority",
]

// What follows one of these describes the bug.
pub const labels: List<Text> = fields.title_fields + [
  "re", "fw", "fwd", "bug", "bug report", "issue", "problem", "description", "details", "message",
  "describe the bug", "describe the problem", "describe the issue", "bug description",
  "what happened", "what went wrong", "what did you do", "what did you expect",
  "what did you expect to happen", "steps", "to reproduce", "how to reproduce",
  "steps to reproduce", "steps to reproduce the behavior", "reproduction steps", "expected",
  "expected behavior", "expected result", "expected results", "actual", "actual behavior",
  "actual result", "actual results", "current behavior", "error message", "logs",
  "relevant log output", "screenshots", "environment", "additional context",
  "additional information", "anything else",
]

// An opening heading that has one of these words is a form's question, and not the report's title.
pub const asking_words: List<Text> = [
  "behavior", "checklist", "describe", "description", "details", "how", "information", "steps",
  "summary", "us", "what", "you", "your",
]

pub const whole_lines: List<Text> = [
  "no response", "n/a", "go to", "click on", "scroll down to", "see error", "forwarded message",
  "begin forwarded message", "original message", "i hope this email finds you well",
  "browser chrome", "browser edge", "browser firefox", "browser safari",
]

// Each of these begins a sentence that a form leaves for the reporter to replace.
pub const placeholders: List<Text> = [
  "a clear and concise description", "if applicable, add", "add any other context",
  "desktop (please complete", "smartphone (please complete",
]

pub const greetings: List<Text> = [
  "hi", "hello", "hey", "dear", "greetings", "good morning", "good afternoon", "good evening",
]

pub const sign_offs: List<Text> = [
  "regards", "kind regards", "best regards", "warm regards", "best", "best wishes", "all the best",
  "cheers", "sincerely", "yours sincerely", "yours faithfully", "thanks", "thank you",
  "many thanks", "thanks in advance", "thanks for your help", "thank you for your help",
  "thanks and regards",
]

// A mail app's name follows each of these.
pub const taglines: List<Text> = [
  "sent from my", "sent from mail", "sent from outlook", "sent from yahoo", "get outlook for",
]

pub const legal_openings: List<Text> = [
  "confidentiality notice", "this email and any", "this e-mail and any", "this message and any",
  "this email is confidential", "this message is confidential",
]
