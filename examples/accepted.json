{
  "customer": {"name": "Ann Brown", "birth_date": "1980-05-17", "address": "1 High St, Leeds"},
  "documents": [
    {"id": "PA1234", "type": "passport", "name": "ANN SMITH", "birth_date": "1980-05-17", "issued": "2018-03-01", "expires": "2028-03-01"},
    {"id": "MC77", "type": "marriage certificate", "former_name": "Ann Smith", "name": "Ann Jones", "issued": "2019-06-15"},
    {"id": "DP12", "type": "deed poll", "former_name": "Ann Jones", "name": "Ann Brown", "issued": "2024-02-20"},
    {"id": "GAS-0912", "type": "utility bill", "name": "Ann Brown", "address": "1 High St., Leeds", "issued": "2026-12-09"},
    {"id": "ST-58", "type": "bank statement", "name": "Ann Brown", "address": "9 Old Rd, York", "issued": "2026-11-01"}
  ]
}
