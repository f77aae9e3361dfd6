require "fileinto";
if header :contains "list-id" "gardening" { fileinto "Garden"; stop; }
if header :is "x-spam-flag" "yes" { fileinto "Junk"; stop; }
if address "to" "old@me.example" { discard; }
