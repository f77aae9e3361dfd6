require ["fileinto", "copy"];
if header :contains "subject" "invoice" { redirect :copy "books@home.example"; fileinto "Money"; }
if address "from" "ann@x.example" { redirect "me@home.example"; }
if header :contains "subject" "lottery" { discard; }
