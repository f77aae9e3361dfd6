require ["fileinto", "copy", "body"];

if address :is "from" "boss@work.example" { keep; stop; }
if address :domain "from" "work.example" { fileinto "Work"; stop; }
if allof (size :over 1M, body :contains "contract") { fileinto "Legal"; stop; }
if header :contains "subject" "invoice" { redirect :copy "books@home.example"; }
if allof (header :contains "subject" ["lottery", "prize"], size :under 100K) { discard; }
