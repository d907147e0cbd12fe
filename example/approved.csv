field,amount,when,reason
fee,+5.00,"type is ""transfer""",Transfers cost 5 more from 2026
