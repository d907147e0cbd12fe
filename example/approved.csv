field,amount,case,reason
fee,+5.00,,Transfers cost 5 more from 2026
