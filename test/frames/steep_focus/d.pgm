P2
# a frame
128 128
255
0 0 0 0 0 0 0 0 0 0 0 0 0 0 0 0 0 0 0 0 0 0 0 0 0 0 0 0 0 0 0 0 0 0 0 0 0 0 0 0 0 0 0 0 0 0 0 0 0 0 0 0 0 0 0 0 218 213 209 207 206 207 209 213 218 223 227 229 228 221 207 186 0 0 0 0 0 0 0 0 0 0 0 0 0 0 0 0 0 0 0 0 0 0 0 0 0 0 0 0 0 0 0 0 0 0 0 0 0 0 0 0 0 0 0 0 0 0 0 0 0 0 0 0 0 0 0 0
0 0 0 0 0 0 0 0 0 0 0 0 0 0 0 0 0 0 0 0 0 0 0 0 0 0 0 0 0 0 0 0 0 0 0 0 0 0 0 0 0 0 0 0 0 0 0 0 0 0 183 159 136 115 97 83 72 64 59 56 54 55 58 64 72 83 97 115 136 159 183 205 222 229 224 203 168 122 0 0 0 0 0 0 0 0 0 0 0 0 0 0 0 0 0 0 0 0 0 0 0 0 0 0 0 0 0 0 0 0 0 0 0 0 0 0 0 0 0 0 0 0 0 0 0 0 0 0
0 0 0 0 0 0 0 0 0 0 0 0 0 0 0 0 0 0 0 0 0 0 0 0 0 0 0 0 0 0 0 0 0 0 0 0 0 0 0 0 0 0 0 0 0 0 151 114 81 55 38 28 26 28 33 39 46 53 58 61 62 61 58 53 46 39 33 27 26 29 38 56 83 116 154 191 218 229 218 184 131 76 0 0 0 0 0 0 0 0 0 0 0 0 0 0 0 0 0 0 0 0 0 0 0 0 0 0 0 0 0 0 0 0 0 0 0 0 0 0 0 0 0 0 0 0 0 0
0 0 0 0 0 0 0 0 0 0 0 0 0 0 0 0 0 0 0 0 0 0 0 0 0 0 0 0 0 0 0 0 0 0 0 0 0 0 0 0 0 0 0 114 72 42 27 27 39 59 83 108 132 153 170 183 193 200 205 208 209 208 205 200 193 183 169 152 131 107 82 58 38 27 28 45 77 122 170 210 229 217 174 112 54 0 0 0 0 0 0 0 0 0 0 0 0 0 0 0 0 0 0 0 0 0 0 0 0 0 0 0 0 0 0 0 0 0 0 0 0 0 0 0 0 0 0 0
0 0 0 0 0 0 0 0 0 0 0 0 0 0 0 0 0 0 0 0 0 0 0 0 0 0 0 0 0 0 0 0 0 0 0 0 0 0 0 0 105 58 31 27 43 74 112 149 181 205 220 228 229 226 220 212 204 198 192 189 188 189 192 198 205 212 220 226 229 228 219 203 177 144 106 69 39 26 34 67 118 175 218 228 198 136 67 27 0 0 0 0 0 0 0 0 0 0 0 0 0 0 0 0 0 0 0 0 0 0 0 0 0 0 0 0 0 0 0 0 0 0 0 0 0 0 0 0
0 0 0 0 0 0 0 0 0 0 0 0 0 0 0 0 0 0 0 0 0 0 0 0 0 0 0 0 0 0 0 0 0 0 0 0 0 0 65 31 28 53 95 143 185 214 228 227 215 194 170 145 122 101 84 71 61 54 49 47 46 47 50 54 62 72 85 103 124 148 173 197 217 228 227 210 177 133 84 44 26 38 81 144 202 229 209 145 70 27 0 0 0 0 0 0 0 0 0 0 0 0 0 0 0 0 0 0 0 0 0 0 0 0 0 0 0 0 0 0 0 0 0 0 0 0 0 0
0 0 0 0 0 0 0 0 0 0 0 0 0 0 0 0 0 0 0 0 0 0 0 0 0 0 0 0 0 0 0 0 0 0 0 0 44 26 45 92 147 195 223 229 214 184 147 110 78 53 36 28 26 28 34 41 48 54 59 62 63 62 59 54 47 40 33 28 26 28 38 56 82 116 154 191 219 229 218 183 130 75 35 28 61 126 193 229 209 140 61 26 0 0 0 0 0 0 0 0 0 0 0 0 0 0 0 0 0 0 0 0 0 0 0 0 0 0 0 0 0 0 0 0 0 0 0 0
0 0 0 0 0 0 0 0 0 0 0 0 0 0 0 0 0 0 0 0 0 0 0 0 0 0 0 0 0 0 0 0 0 0 35 29 65 125 183 221 229 208 168 121 78 46 29 26 36 54 76 101 124 144 162 176 186 194 199 202 202 201 198 193 185 174 160 142 120 97 72 50 33 26 31 52 88 134 181 217 229 211 163 99 45 26 54 122 195 229 200 121 44 30 0 0 0 0 0 0 0 0 0 0 0 0 0 0 0 0 0 0 0 0 0 0 0 0 0 0 0 0 0 0 0 0 0 0
0 0 0 0 0 0 0 0 0 0 0 0 0 0 0 0 0 0 0 0 0 0 0 0 0 0 0 0 0 0 0 0 33 32 77 145 203 229 217 176 122 72 38 26 34 59 94 130 164 191 211 223 229 229 226 221 216 211 207 204 203 204 207 211 217 222 227 229 228 221 208 186 157 122 85 52 30 27 46 87 142 194 226 222 179 112 49 26 58 133 206 228 177 87 28 53 0 0 0 0 0 0 0 0 0 0 0 0 0 0 0 0 0 0 0 0 0 0 0 0 0 0 0 0 0 0 0 0
0 0 0 0 0 0 0 0 0 0 0 0 0 0 0 0 0 0 0 0 0 0 0 0 0 0 0 0 0 0 37 30 79 151 210 229 204 150 90 44 26 36 69 114 158 195 219 229 226 214 195 174 152 132 114 99 87 79 73 70 69 70 74 80 89 101 117 135 156 178 200 218 228 228 214 186 145 99 56 29 29 60 115 177 221 225 183 110 45 27 73 158 222 215 136 48 31 106 0 0 0 0 0 0 0 0 0 0 0 0 0 0 0 0 0 0 0 0 0 0 0 0 0 0 0 0 0 0
0 0 0 0 0 0 0 0 0 0 0 0 0 0 0 0 0 0 0 0 0 0 0 0 0 0 0 0 0 27 69 145 210 229 198 136 72 32 28 58 107 160 202 226 228 213 185 151 117 86 62 44 33 27 26 26 29 32 34 36 36 36 34 31 28 26 26 28 35 48 67 94 126 161 194 219 229 220 189 140 86 42 26 47 102 171 221 224 173 94 34 36 105 193 229 178 80 26 73 0 0 0 0 0 0 0 0 0 0 0 0 0 0 0 0 0 0 0 0 0 0 0 0 0 0 0 0 0
0 0 0 0 0 0 0 0 0 0 0 0 0 0 0 0 0 0 0 0 0 0 0 0 0 0 0 27 50 125 200 229 201 134 66 29 34 76 135 189 223 228 209 172 128 87 54 34 26 29 39 55 73 92 109 124 136 145 152 156 157 155 151 144 134 121 105 87 69 51 36 27 27 39 63 100 144 187 219 229 211 166 106 51 26 45 104 178 226 216 149 66 26 63 154 224 207 114 32 51 155 0 0 0 0 0 0 0 0 0 0 0 0 0 0 0 0 0 0 0 0 0 0 0 0 0 0 0
0 0 0 0 0 0 0 0 0 0 0 0 0 0 0 0 0 0 0 0 0 0 0 0 0 0 31 93 178 227 212 146 72 29 36 84 149 204 229 219 182 132 83 46 28 28 44 70 101 132 160 184 201 214 222 227 229 229 229 229 229 229 229 229 228 226 220 211 197 178 152 123 91 60 37 26 32 59 102 154 202 228 221 178 113 52 26 51 121 196 229 194 109 37 37 115 207 223 143 45 38 135 0 0 0 0 0 0 0 0 0 0 0 0 0 0 0 0 0 0 0 0 0 0 0 0 0 0
0 0 0 0 0 0 0 0 0 0 0 0 0 0 0 0 0 0 0 0 0 0 0 0 0 54 139 214 225 170 90 34 32 80 151 208 229 210 162 104 56 29 28 50 85 127 165 197 217 228 229 223 213 200 186 173 162 153 147 143 142 144 148 155 165 177 190 204 216 226 229 226 212 187 152 111 70 38 26 38 77 134 191 226 222 176 105 43 27 70 152 218 221 151 60 26 84 185 229 166 59 31 120 0 0 0 0 0 0 0 0 0 0 0 0 0 0 0 0 0 0 0 0 0 0 0 0 0
0 0 0 0 0 0 0 0 0 0 0 0 0 0 0 0 0 0 0 0 0 0 0 27 86 178 229 202 122 48 26 66 139 204 229 208 153 90 43 26 40 77 126 172 207 226 229 217 197 170 143 117 95 76 62 51 43 38 35 34 33 34 36 40 45 54 66 81 101 126 153 180 205 223 229 220 193 150 100 55 28 32 70 131 192 228 216 159 82 31 39 107 192 229 184 88 27 61 163 229 182 71 28 111 217 0 0 0 0 0 0 0 0 0 0 0 0 0 0 0 0 0 0 0 0 0 0 0
0 0 0 0 0 0 0 0 0 0 0 0 0 0 0 0 0 0 0 0 0 0 37 118 206 226 168 80 28 44 113 189 228 214 157 89 40 26 50 98 153 199 225 228 211 180 143 106 75 51 35 27 26 29 34 41 49 55 59 62 63 62 58 53 46 39 32 27 26 29 40 59 86 122 161 197 223 229 211 170 115 61 29 33 76 143 205 229 199 126 52 26 72 161 225 206 114 34 47 146 226 192 79 26 108 217 0 0 0 0 0 0 0 0 0 0 0 0 0 0 0 0 0 0 0 0 0 0
0 0 0 0 0 0 0 0 0 0 0 0 0 0 0 0 0 0 0 0 0 52 146 222 213 133 50 27 77 159 220 224 174 101 43 26 52 107 167 212 229 218 185 141 97 60 36 26 28 40 58 79 101 121 139 153 165 173 179 182 183 181 177 171 161 148 133 114 93 71 51 34 26 30 49 83 128 175 213 229 216 173 112 56 26 41 97 170 222 221 163 80 28 49 133 214 219 136 43 38 134 223 197 81 26 111 220 0 0 0 0 0 0 0 0 0 0 0 0 0 0 0 0 0 0 0 0 0
0 0 0 0 0 0 0 0 0 0 0 0 0 0 0 0 0 0 0 0 67 168 228 195 102 33 40 113 195 229 199 126 56 26 46 102 168 215 229 209 166 114 67 37 26 33 55 85 117 149 175 197 212 221 227 229 229 229 228 227 227 227 228 229 229 229 225 218 206 188 163 131 96 63 37 26 35 65 113 167 211 229 212 162 96 42 26 61 133 203 229 191 108 37 35 110 202 226 151 50 34 127 222 197 79 27 120 224 0 0 0 0 0 0 0 0 0 0 0 0 0 0 0 0 0 0 0 0
0 0 0 0 0 0 0 0 0 0 0 0 0 0 0 0 0 0 0 80 184 229 176 79 26 59 146 217 223 165 84 32 34 85 156 211 229 207 157 100 53 28 29 52 89 130 168 199 219 228 229 222 211 198 185 172 161 152 146 142 141 143 148 155 165 177 190 204 217 227 229 222 203 171 130 86 48 27 31 63 115 174 218 228 198 136 68 28 39 101 179 227 209 132 49 29 93 191 228 160 54 33 127 223 193 72 30 134 228 0 0 0 0 0 0 0 0 0 0 0 0 0 0 0 0 0 0 0
0 0 0 0 0 0 0 0 0 0 0 0 0 0 0 0 0 0 88 193 227 160 62 26 80 172 227 207 130 53 26 59 130 198 229 213 162 99 49 26 35 69 115 162 200 223 229 222 204 181 154 129 106 87 71 60 51 45 42 40 40 41 43 48 55 64 78 96 120 148 177 204 223 229 218 189 145 94 50 27 34 72 132 192 227 219 169 97 39 29 76 157 220 220 150 61 26 83 184 229 164 55 34 132 225 183 60 37 155 229 0 0 0 0 0 0 0 0 0 0 0 0 0 0 0 0 0 0
0 0 0 0 0 0 0 0 0 0 0 0 0 0 0 0 0 92 198 225 149 52 30 98 191 229 186 100 35 34 92 170 222 223 178 111 53 26 37 76 130 180 215 229 223 200 167 131 98 70 49 35 28 26 27 30 34 39 42 44 44 43 41 37 32 28 26 27 33 48 72 105 144 182 213 229 222 192 143 88 43 26 44 95 161 214 228 194 124 54 26 59 138 212 225 162 69 26 77 181 229 162 51 37 143 228 168 46 50 179 222 0 0 0 0 0 0 0 0 0 0 0 0 0 0 0 0 0
0 0 0 0 0 0 0 0 0 0 0 0 0 0 0 0 91 200 224 142 46 33 112 203 227 167 77 27 49 124 199 229 203 137 69 30 32 72 130 185 220 229 212 178 135 93 60 37 27 27 35 49 65 82 99 113 125 134 140 144 144 142 138 130 119 104 86 66 47 32 26 31 50 84 127 173 211 229 220 183 128 70 32 29 67 132 196 229 210 146 70 27 48 124 204 228 170 74 26 77 183 229 154 44 45 160 229 146 33 72 204 204 0 0 0 0 0 0 0 0 0 0 0 0 0 0 0 0
0 0 0 0 0 0 0 0 0 0 0 0 0 0 0 85 197 224 141 44 36 121 211 223 151 61 26 67 151 217 225 175 100 41 26 58 117 179 220 229 207 165 116 71 40 26 29 44 68 96 124 149 171 188 201 210 217 221 223 224 225 224 222 219 213 203 188 167 140 108 76 48 29 27 43 79 128 178 217 229 210 162 100 47 26 48 107 178 224 220 163 83 30 41 114 199 228 173 74 26 81 189 227 140 36 58 181 225 117 26 104 223 171 0 0 0 0 0 0 0 0 0 0 0 0 0 0 0
0 0 0 0 0 0 0 0 0 0 0 0 0 0 75 190 226 145 45 37 124 214 219 140 51 28 84 171 226 213 147 71 28 38 92 160 212 229 210 164 110 62 33 26 39 67 103 139 171 197 215 225 229 229 225 220 214 209 205 202 202 203 207 212 219 225 229 228 219 200 171 134 93 56 31 27 46 88 142 194 226 224 188 127 64 28 36 88 161 218 225 174 93 33 38 109 197 229 171 71 26 90 199 221 120 28 79 203 210 83 30 145 229 125 0 0 0 0 0 0 0 0 0 0 0 0 0 0
0 0 0 0 0 0 0 0 0 0 0 0 0 0 178 229 154 49 35 123 214 217 134 46 31 96 185 229 200 123 51 26 58 126 192 227 219 176 117 64 32 27 47 84 127 168 200 221 229 227 217 202 185 167 151 136 125 116 109 106 105 108 113 123 138 157 178 199 217 228 228 213 183 141 94 53 29 30 59 110 168 214 229 205 149 82 34 30 75 148 212 228 182 99 35 36 109 198 228 164 63 28 105 211 211 95 26 109 222 183 51 51 188 213 0 0 0 0 0 0 0 0 0 0 0 0 0 0
0 0 0 0 0 0 0 0 0 0 0 0 0 159 229 168 57 31 116 212 218 133 44 33 105 194 229 188 104 38 30 80 155 214 229 198 138 77 36 26 47 89 138 183 214 228 227 212 189 161 134 108 86 69 56 46 40 35 33 32 31 32 35 41 50 65 85 112 143 176 205 224 229 214 181 133 83 42 26 40 84 144 199 228 217 166 97 41 27 65 138 207 229 185 102 35 37 113 203 226 153 52 33 126 223 191 67 33 146 229 142 29 92 221 171 0 0 0 0 0 0 0 0 0 0 0 0 0
0 0 0 0 0 0 0 0 0 0 0 0 135 226 186 71 27 103 206 221 138 45 33 108 198 229 178 91 32 37 100 177 225 220 171 104 49 26 40 82 136 185 218 229 220 196 162 126 93 66 46 33 27 26 27 31 36 40 43 45 46 44 39 33 28 26 28 39 59 88 125 166 201 225 228 208 166 112 62 30 30 64 123 184 224 223 179 110 47 26 59 133 205 229 185 100 33 40 122 210 221 136 40 44 153 229 161 42 56 186 219 93 29 147 228 111 0 0 0 0 0 0 0 0 0 0 0 0
0 0 0 0 0 0 0 0 0 0 0 104 216 204 91 26 87 196 226 148 50 31 105 199 228 174 84 28 44 116 192 229 208 146 77 33 29 64 120 176 216 229 218 187 146 104 69 43 29 26 30 41 55 71 86 100 111 120 126 129 129 125 115 102 84 65 47 32 26 30 49 82 125 170 208 228 223 191 139 82 39 26 51 106 171 219 227 188 118 52 26 56 131 204 229 182 94 30 46 135 218 212 114 30 64 183 225 121 27 95 218 184 48 59 201 199 52 0 0 0 0 0 0 0 0 0 0 0
0 0 0 0 0 0 0 0 0 0 0 194 221 118 29 67 179 229 163 59 28 98 195 228 173 81 27 49 126 202 229 196 125 58 26 41 92 154 205 229 221 189 143 96 58 34 26 31 47 70 95 120 142 162 177 189 198 204 208 210 210 206 199 188 171 149 122 92 63 39 26 30 51 89 138 186 220 229 208 160 101 49 26 42 93 160 214 228 193 124 55 26 56 132 207 228 176 85 27 56 152 226 196 88 26 95 211 204 77 31 147 229 129 26 117 229 135 0 0 0 0 0 0 0 0 0 0 0
0 0 0 0 0 0 0 0 0 0 161 229 152 41 46 155 229 181 73 26 86 187 229 178 84 27 51 131 207 228 185 110 46 26 56 117 181 222 227 201 153 101 58 32 26 38 62 94 127 157 183 202 216 224 228 229 229 228 227 226 226 228 229 229 226 216 199 174 141 104 67 39 26 33 63 110 163 208 229 218 176 116 59 27 36 84 153 211 229 196 125 55 26 59 137 211 226 165 72 26 72 174 229 172 60 33 136 228 164 40 62 198 207 69 42 184 211 64 0 0 0 0 0 0 0 0 0 0
0 0 0 0 0 0 0 0 0 118 223 187 66 31 124 221 201 94 26 70 173 229 187 91 28 49 131 209 227 179 100 39 28 70 138 199 228 218 176 120 68 35 26 39 69 107 146 180 205 222 229 229 223 215 205 195 185 178 173 170 173 179 190 202 215 225 229 225 209 181 143 100 60 32 26 45 87 142 194 226 224 188 129 68 30 33 79 148 209 229 196 124 53 26 64 146 217 221 150 58 27 94 197 225 138 36 57 181 223 110 26 118 228 152 29 101 227 145 26 0 0 0 0 0 0 0 0 0
0 0 0 0 0 0 0 0 0 198 216 103 26 89 203 219 123 33 52 153 226 199 104 32 44 125 207 227 177 95 35 31 81 153 211 229 205 152 92 46 26 34 65 107 152 189 215 228 228 219 204 185 165 146 129 114 103 95 89 87 91 99 111 129 151 175 198 218 229 226 208 175 130 83 45 26 35 70 125 181 221 228 197 138 74 32 31 76 146 208 229 194 119 48 27 73 159 223 213 129 43 36 123 217 208 97 26 100 218 190 57 46 182 217 81 37 177 213 65 0 0 0 0 0 0 0 0 0
0 0 0 0 0 0 0 0 153 229 150 38 54 171 229 156 49 36 127 218 213 122 38 37 114 201 228 180 95 34 33 88 163 217 227 192 131 71 33 27 51 94 144 187 216 229 225 209 185 158 130 105 84 67 54 45 39 35 32 32 34 37 45 57 75 98 128 160 192 217 229 223 198 156 106 59 30 29 58 111 171 216 229 202 144 78 33 31 76 147 210 228 189 111 42 29 85 174 228 198 104 30 54 158 229 175 56 38 157 229 131 27 104 225 160 31 99 227 141 26 0 0 0 0 0 0 0 0
0 0 0 0 0 0 0 0 217 196 71 30 128 224 191 77 26 96 201 224 146 51 30 98 191 229 187 101 36 33 89 167 221 225 182 116 57 27 34 70 122 173 211 228 225 206 176 142 108 79 57 41 31 27 26 27 29 32 34 34 33 29 26 26 29 40 59 87 123 162 197 222 229 213 176 125 73 36 26 50 101 162 212 229 205 147 79 33 31 78 152 214 227 181 100 36 35 103 192 229 177 76 26 84 194 224 127 29 81 208 201 65 41 177 218 80 39 183 207 55 0 0 0 0 0 0 0 0
0 0 0 0 0 0 0 174 226 123 28 80 199 219 117 29 63 173 229 174 71 26 78 175 229 198 112 40 31 86 166 221 223 176 107 49 26 42 88 145 195 224 228 211 178 139 100 68 44 30 26 28 35 45 56 66 76 84 88 88 83 74 62 49 36 27 26 35 57 90 132 175 211 229 222 191 141 86 42 26 44 94 157 210 229 206 147 78 32 33 83 159 218 224 169 85 29 45 125 210 223 147 49 34 125 222 195 73 32 145 229 137 27 104 226 153 28 111 229 122 28 0 0 0 0 0 0 0
0 0 0 0 0 0 0 223 181 55 40 154 229 164 51 37 134 223 202 100 28 57 152 224 210 129 48 28 78 160 220 224 174 102 45 26 50 102 162 208 229 221 192 150 105 68 41 28 26 34 49 68 87 106 123 137 148 157 161 161 155 145 130 110 87 64 43 29 26 38 66 107 154 197 225 227 202 153 95 47 26 41 89 154 208 229 205 145 75 30 35 91 169 223 218 153 69 26 61 152 224 206 110 30 60 173 229 142 32 75 206 201 63 45 185 212 67 49 200 190 38 0 0 0 0 0 0 0
0 0 0 0 0 0 181 222 110 26 97 213 206 92 26 90 200 223 137 42 37 123 211 222 151 61 26 66 149 216 226 178 103 44 26 54 112 173 216 229 212 172 124 79 46 28 27 38 59 84 111 136 158 176 190 201 208 213 216 215 212 205 194 178 156 129 98 67 41 27 29 49 87 136 184 219 229 209 162 103 51 26 39 88 153 209 229 203 140 69 28 40 103 181 228 209 133 51 27 86 182 229 176 70 27 106 215 203 77 31 147 229 128 26 118 229 133 26 138 227 90 41 0 0 0 0 0 0
0 0 0 0 0 0 224 176 49 46 166 229 147 39 49 159 229 178 70 26 88 189 229 176 82 27 52 132 207 228 186 110 46 26 55 116 179 221 228 203 156 104 61 33 26 36 59 89 122 152 178 198 212 222 227 229 229 229 228 229 229 229 228 222 210 191 164 130 93 59 34 26 38 72 121 173 214 229 213 168 107 53 26 39 89 156 211 229 198 131 61 26 48 118 195 229 193 108 36 38 118 209 221 133 37 49 164 229 142 31 82 213 191 51 58 202 194 46 74 220 155 26 0 0 0 0 0 0
0 0 0 0 0 177 223 110 26 101 216 200 81 27 106 212 213 113 30 55 155 226 202 111 36 37 110 194 229 197 122 52 26 52 114 180 222 227 196 145 91 49 27 29 49 82 119 155 185 207 221 228 229 226 220 214 207 202 199 199 204 211 219 226 229 226 214 191 158 118 77 43 26 32 62 110 164 209 229 216 171 109 54 26 40 92 160 215 228 191 120 52 26 60 137 210 227 171 80 26 60 157 227 192 83 26 100 214 199 69 37 163 226 106 27 147 227 98 33 177 208 51 78 0 0 0 0 0
0 0 0 0 0 220 183 53 44 166 229 143 36 55 170 229 163 55 31 112 208 222 146 54 27 83 173 227 210 139 63 26 46 107 177 222 226 193 138 82 42 26 35 63 103 144 180 207 223 229 227 218 206 192 178 166 155 147 142 144 150 161 175 192 209 222 229 226 209 179 138 93 53 29 28 54 102 158 206 229 217 171 109 52 26 43 98 168 219 226 181 106 42 28 76 160 222 216 141 53 28 96 196 226 144 40 49 168 228 126 26 102 224 166 34 87 222 159 28 118 229 102 36 0 0 0 0 0
0 0 0 0 160 228 124 27 93 213 203 82 27 110 216 208 102 27 67 172 229 184 86 27 56 144 217 222 161 79 29 38 96 168 219 227 195 137 79 38 26 40 75 120 163 198 220 229 226 214 197 176 156 137 120 106 95 87 83 84 90 100 116 136 159 184 207 224 229 220 194 155 107 62 32 27 50 97 155 205 229 216 170 105 49 26 47 107 177 224 221 167 89 33 35 99 184 229 196 105 32 47 143 224 197 84 26 110 222 182 50 53 190 211 71 43 187 206 56 65 216 160 26 141 0 0 0 0
0 0 0 0 208 200 68 35 152 229 152 39 52 168 229 160 52 34 122 215 216 128 41 34 108 196 229 186 103 38 30 79 154 212 229 200 142 81 38 26 44 83 131 176 209 227 228 217 197 172 145 120 98 80 66 56 48 43 41 41 44 51 62 78 100 128 158 189 214 228 226 205 167 118 70 35 26 47 95 154 205 229 215 165 99 44 26 54 119 189 228 212 148 70 27 50 128 208 226 163 67 26 86 192 226 139 36 60 187 219 96 27 139 229 124 26 135 229 104 32 178 206 47 87 0 0 0 0
0 0 0 0 229 151 33 73 201 213 96 26 100 212 211 104 27 69 177 229 175 74 26 70 163 226 210 134 55 26 60 133 201 229 208 152 87 40 26 44 86 137 184 216 229 225 206 179 148 118 91 69 52 40 33 29 26 26 26 26 26 27 31 38 52 73 101 135 171 203 224 229 212 175 125 74 37 26 47 95 156 207 229 211 158 91 39 27 64 134 202 229 199 125 50 26 73 161 225 208 119 36 44 142 226 190 71 31 138 229 149 31 87 219 175 37 83 222 156 27 127 228 88 46 0 0 0 0
0 0 0 179 220 98 27 124 227 174 51 41 153 229 170 57 32 119 215 215 124 38 39 120 206 226 169 82 29 42 108 184 227 218 166 99 46 26 42 84 138 186 218 229 221 196 164 129 96 69 49 35 28 26 26 29 33 36 38 39 36 32 28 26 27 36 54 81 116 156 193 220 229 216 180 130 77 38 26 48 98 160 211 229 206 148 80 33 31 78 153 214 227 179 97 34 36 107 195 229 172 72 26 90 199 221 119 27 89 214 194 58 47 186 212 70 45 193 199 46 79 225 137 27 170 0 0 0
0 0 0 215 188 54 46 173 226 124 28 78 198 220 120 30 60 169 229 179 75 26 73 169 228 203 120 44 28 78 158 217 226 184 117 56 27 37 78 133 185 219 229 218 190 153 115 81 54 37 27 26 29 36 44 53 61 68 72 73 69 61 51 40 31 26 28 41 66 101 143 185 216 229 218 183 131 76 37 26 51 104 167 216 229 198 135 67 28 39 97 174 225 217 151 68 26 59 148 222 211 120 35 49 156 229 167 46 50 180 222 99 28 142 229 114 27 151 224 83 44 200 181 30 124 0 0 0
0 0 0 229 144 30 83 210 203 78 29 124 224 191 75 27 103 207 220 133 41 37 118 207 226 163 75 27 50 124 198 229 204 140 72 31 31 67 123 178 216 229 218 187 147 106 71 45 30 26 29 38 51 65 79 92 102 110 116 117 113 105 92 75 58 41 29 26 34 56 91 134 179 214 229 219 183 129 74 35 27 56 113 177 221 226 186 118 53 26 52 121 196 229 198 117 42 31 98 191 229 169 64 28 109 215 204 81 29 138 229 143 28 98 224 158 29 107 229 126 27 164 213 53 82 0 0 0
0 0 174 222 99 27 128 228 166 44 49 169 229 150 42 44 148 227 193 89 26 65 163 227 204 119 42 30 86 168 223 221 168 96 41 26 53 107 166 211 229 220 189 147 103 66 40 27 26 35 49 67 86 105 121 135 146 154 159 161 158 150 138 120 99 76 53 35 26 30 49 84 129 176 213 229 218 180 124 68 32 29 64 125 188 226 220 170 98 40 28 72 150 216 225 167 79 27 56 148 223 206 106 28 68 185 225 121 27 96 219 182 46 62 204 195 48 69 216 166 28 123 228 86 49 214 0 0
0 0 207 197 61 42 169 227 124 27 83 203 216 108 27 75 186 228 156 54 30 103 198 228 170 79 27 50 127 202 229 197 127 60 27 39 87 149 201 227 224 195 152 106 66 39 27 28 40 59 81 105 127 146 162 174 184 190 194 196 195 189 179 164 144 120 92 64 41 27 28 46 81 127 176 214 229 216 174 117 61 29 33 75 140 201 229 210 149 76 29 38 101 181 228 205 125 44 31 102 199 226 149 46 40 148 229 160 39 62 196 211 75 37 173 218 78 42 191 199 44 85 227 124 31 187 0 0
0 0 226 163 36 70 202 210 85 27 121 224 189 71 28 112 214 213 116 33 48 143 221 214 132 49 28 81 165 223 220 164 89 36 28 64 125 185 222 228 205 162 113 70 40 26 28 43 65 91 118 143 164 181 195 204 211 215 218 219 219 216 210 199 184 163 136 105 73 46 29 27 45 81 129 179 216 229 211 166 106 52 26 40 91 159 214 228 193 122 53 26 59 137 210 226 169 78 26 64 163 228 187 76 27 110 219 192 63 39 165 226 109 26 138 229 112 28 159 220 70 56 214 159 26 155 0 0
0 0 229 127 26 104 222 183 55 41 158 229 156 45 43 148 227 188 81 26 76 177 229 189 96 31 42 116 196 229 199 128 58 26 43 96 161 210 229 215 177 127 79 45 27 28 43 67 97 126 154 177 195 208 217 223 226 228 229 229 229 228 226 221 212 197 176 147 114 79 48 29 27 46 84 134 184 220 229 204 153 92 42 26 52 112 180 224 221 168 92 34 33 92 177 228 204 118 39 38 123 215 213 111 28 77 200 214 92 27 132 229 142 27 105 227 145 26 127 229 99 36 192 188 32 122 0 0
0 175 220 93 28 138 229 151 35 64 188 223 123 30 66 180 229 158 54 31 108 204 226 159 66 26 65 149 217 224 172 95 38 28 66 129 190 225 225 194 145 94 53 30 26 40 65 97 129 159 184 202 215 224 228 229 229 229 228 227 227 228 229 229 227 220 206 184 154 118 81 49 29 28 49 90 143 193 225 226 194 137 75 33 30 69 137 201 229 204 135 60 26 56 137 212 224 158 64 26 87 192 227 144 39 52 175 226 122 26 102 223 172 38 77 216 174 34 97 228 130 27 166 210 47 93 229 0
0 201 203 65 41 169 226 120 26 91 210 208 92 26 94 204 220 127 36 45 139 220 213 128 45 30 92 178 227 210 142 68 27 39 92 159 211 229 212 169 115 67 36 26 35 59 92 126 159 186 206 219 227 229 229 226 223 220 218 217 217 218 222 226 229 229 224 210 188 156 119 79 46 27 30 55 100 155 203 228 220 178 116 57 27 40 94 166 219 225 175 96 35 34 98 185 229 190 95 28 59 163 229 174 57 36 149 229 150 33 76 209 195 54 55 200 197 48 72 219 157 26 139 223 66 69 226 0
0 218 180 45 59 193 215 92 27 119 224 187 67 30 122 220 204 99 27 64 166 228 194 100 32 42 119 200 229 191 115 48 26 56 119 184 224 226 194 142 88 47 27 29 50 82 118 153 183 206 220 228 229 227 222 217 211 206 203 201 201 203 207 214 221 227 229 225 212 188 155 115 74 42 26 33 65 115 170 214 229 209 157 92 41 26 59 126 195 229 206 135 57 26 65 152 222 213 128 40 39 134 223 196 78 28 124 226 173 45 56 192 211 74 40 180 213 66 53 206 179 31 115 229 87 51 216 0
0 227 157 33 80 211 199 69 34 145 229 164 48 41 147 228 185 76 26 86 189 229 173 77 26 59 144 216 224 170 90 35 31 76 144 203 229 216 173 117 67 35 26 39 68 105 143 176 202 219 228 229 226 219 211 202 195 188 184 182 183 185 190 197 207 217 226 229 225 211 185 149 107 66 36 26 40 79 133 188 223 226 191 130 67 29 36 89 163 219 224 169 87 30 42 120 205 226 157 58 29 108 211 211 99 26 101 218 192 61 42 173 222 94 31 160 223 85 40 190 197 41 94 229 108 38 204 0
0 229 134 27 102 222 180 51 45 167 229 142 36 55 169 229 165 57 30 108 205 224 152 59 26 77 166 225 215 148 70 28 40 96 166 216 229 203 152 96 51 28 29 51 86 126 164 194 215 227 229 226 218 208 197 186 177 170 165 163 164 167 172 180 191 203 216 226 229 224 207 178 139 95 55 30 28 52 99 156 206 229 215 165 98 43 26 60 130 200 229 197 118 44 29 91 184 229 182 79 26 86 198 221 118 27 83 207 206 76 33 155 228 113 26 141 228 103 32 174 210 53 76 226 127 31 190 0
0 227 113 26 122 228 162 39 59 185 224 122 29 71 187 227 146 44 38 128 216 216 132 45 31 95 183 229 203 129 55 26 52 115 183 224 225 189 133 78 40 26 36 65 104 145 181 207 223 229 227 219 208 195 182 170 160 153 148 145 146 149 155 163 174 188 203 217 227 229 221 200 166 124 79 43 26 35 70 124 181 221 227 193 130 65 28 40 99 175 225 215 147 63 26 68 161 227 199 99 27 70 184 226 135 32 69 195 216 91 28 139 229 129 26 125 229 119 27 159 218 64 63 220 143 27 176 0
168 222 96 28 140 229 145 32 73 198 217 105 26 86 200 221 129 36 47 145 224 206 115 37 37 111 196 229 191 112 45 27 64 132 196 228 218 175 117 64 32 26 44 79 121 161 194 216 228 229 223 211 197 182 168 155 145 137 132 130 130 134 140 148 160 173 189 206 220 228 228 215 188 149 104 62 32 27 49 96 155 206 229 212 159 90 37 29 73 150 214 226 171 84 28 51 140 220 212 116 31 58 172 229 149 38 58 184 222 105 26 125 229 143 27 111 229 132 26 146 224 76 53 214 156 26 164 203
181 216 82 33 154 229 130 28 86 208 209 91 26 99 209 215 114 30 56 159 227 197 101 31 45 125 206 228 180 99 37 30 75 146 206 229 211 162 103 54 28 29 53 91 134 173 203 222 229 227 217 203 187 171 156 143 132 124 119 117 117 121 127 136 148 162 178 195 212 224 143 223 203 170 127 81 44 26 35 73 130 187 224 224 182 115 51 26 54 126 200 229 189 103 34 40 123 212 219 129 36 50 161 229 160 44 50 175 225 116 26 114 227 153 29 101 227 143 26 135 227 85 46 208 166 26 154 209
191 209 72 38 166 226 118 26 97 215 201 80 27 111 216 208 103 27 65 169 229 188 90 28 52 137 213 225 170 88 33 33 85 156 212 229 205 152 93 47 26 33 61 101 144 182 210 225 229 224 212 196 178 161 146 132 122 114 109 107 108 111 117 126 138 152 169 186 204 219 228 228 214 185 145 99 57 30 28 56 108 168 215 229 199 136 67 27 42 106 186 229 202 119 41 34 110 205 223 138 40 45 153 229 168 49 45 167 227 124 26 106 225 161 32 93 225 151 26 128 228 92 42 203 173 27 147 214
198 203 64 42 174 224 109 26 105 219 194 72 29 120 220 203 94 26 72 177 229 181 83 26 58 145 217 222 162 81 30 37 92 164 216 228 199 144 86 43 26 36 67 109 152 189 214 227 229 221 207 190 172 154 138 125 114 107 102 100 101 104 110 119 131 145 162 181 199 215 226 229 220 196 159 114 69 36 26 45 91 152 205 229 211 153 82 32 34 91 173 226 210 132 48 30 101 200 225 144 43 42 148 228 173 52 42 162 228 129 27 101 224 166 34 88 223 156 27 122 229 97 39 199 177 27 142 216
203 199 59 46 180 221 103 26 112 222 190 67 31 126 222 198 89 26 77 182 229 176 77 26 62 151 220 220 157 76 28 39 98 169 219 227 195 139 81 40 26 38 71 114 157 193 217 228 228 219 204 186 167 150 134 120 110 102 98 96 96 100 106 115 127 141 158 177 196 213 225 229 223 202 168 124 78 42 26 38 80 139 196 228 217 165 93 37 30 81 163 223 215 139 52 29 98 198 226 147 45 40 145 228 175 54 40 160 229 132 27 99 223 168 35 86 222 158 28 120 229 99 38 198 179 28 140 217
205 196 56 48 183 220 100 26 115 223 187 65 32 129 223 196 86 26 80 185 229 173 75 26 64 153 221 219 154 73 28 41 100 171 220 227 193 137 79 39 26 39 73 116 159 194 218 229 228 218 203 185 166 148 132 119 108 101 96 94 95 98 104 113 125 140 157 176 195 212 225 229 224 205 172 130 84 46 26 35 72 130 189 226 221 173 101 41 28 76 158 222 217 141 52 29 98 197 226 147 45 40 145 228 175 54 40 160 229 132 27 99 223 168 35 86 223 158 27 121 229 98 39 198 178 28 141 217
206 196 56 49 183 220 99 26 116 223 186 64 32 129 223 196 86 26 80 185 229 173 75 26 64 153 221 219 154 74 28 41 100 171 220 227 194 137 79 39 26 39 72 115 158 194 217 228 228 219 204 185 167 149 133 120 109 102 97 95 96 99 106 115 126 141 158 177 196 213 225 229 223 204 172 130 85 47 27 34 70 127 187 225 222 176 103 42 28 75 158 222 216 139 51 29 100 199 225 145 43 42 148 228 173 52 42 162 228 129 27 102 224 165 33 89 224 154 27 124 229 95 40 201 175 27 145 215
205 197 57 48 182 221 101 26 113 222 188 66 31 127 223 198 88 26 78 183 229 175 77 26 62 151 220 220 157 76 29 39 97 168 219 228 196 140 82 41 26 37 69 112 155 191 216 228 229 220 206 189 170 152 137 124 113 106 101 99 100 103 110 119 131 145 162 181 199 215 226 229 221 201 168 126 81 45 26 35 72 129 188 225 222 174 101 40 29 79 163 224 213 134 47 31 105 203 224 139 40 45 153 229 167 49 45 168 227 123 26 108 226 160 31 95 226 149 26 130 228 89 44 205 170 26 151 211
202 200 61 45 177 222 106 26 109 220 192 70 30 122 221 201 93 26 73 178 229 180 82 26 58 145 217 222 162 81 30 36 91 163 216 229 200 146 88 44 26 35 64 106 149 186 212 226 229 223 210 194 176 159 143 130 120 112 108 106 107 110 116 126 138 152 169 187 204 219 228 229 218 196 161 118 75 40 26 38 78 136 194 227 219 167 93 36 31 86 170 226 209 126 43 34 113 208 220 131 36 50 161 229 160 43 50 176 225 114 26 116 228 151 29 104 228 140 26 139 226 81 49 211 161 26 160 206
196 206 67 41 171 225 114 26 101 217 198 77 28 114 217 207 101 27 67 171 229 187 90 28 52 137 213 225 170 89 33 33 83 155 211 229 206 155 96 49 27 31 58 97 140 178 207 224 229 226 215 200 184 168 153 140 130 122 117 115 116 120 126 135 147 162 178 195 210 223 229 227 213 188 151 108 66 35 26 43 87 147 202 229 213 157 84 32 35 96 180 228 202 115 37 39 124 215 215 120 32 58 171 229 149 38 58 185 221 103 26 128 229 140 26 115 229 128 26 151 222 71 57 217 150 26 171 197
188 212 75 36 161 228 124 27 91 211 205 87 26 103 211 213 111 30 58 161 228 196 100 31 45 125 206 228 180 100 38 29 73 143 204 229 213 166 107 58 30 28 49 86 128 167 199 219 229 228 221 208 194 179 164 152 142 134 130 128 129 132 139 148 160 173 189 204 217 227 229 223 206 177 138 96 56 31 27 51 100 160 210 229 205 144 72 28 41 109 191 229 192 102 32 46 138 221 207 106 28 68 184 227 135 32 69 196 215 89 29 142 229 125 26 130 229 113 28 165 215 59 69 223 135 28 184 186
177 218 87 31 148 229 138 30 79 203 213 99 26 90 203 220 125 34 49 147 224 205 114 36 37 111 196 229 192 114 46 26 62 129 193 227 220 179 122 69 35 26 41 73 113 153 187 212 225 229 226 217 204 191 178 166 157 149 145 143 144 148 154 163 174 187 200 213 223 229 228 216 195 162 123 81 46 27 32 63 116 174 218 228 194 128 59 26 51 125 203 228 178 86 27 57 154 226 196 90 26 83 197 221 118 27 84 208 205 74 34 159 227 108 27 147 227 97 34 181 205 47 84 228 117 34 198 170
163 225 102 27 132 229 153 35 65 191 221 115 27 75 191 226 142 42 39 131 218 215 131 45 31 95 183 229 204 131 57 26 50 112 179 222 226 193 139 84 43 26 33 59 96 136 172 200 219 228 229 224 215 204 193 182 173 167 162 161 161 165 171 179 189 201 212 222 228 229 222 206 180 144 104 65 36 26 40 79 134 190 225 223 178 109 46 26 65 145 214 224 161 69 26 73 173 229 180 73 26 101 210 212 98 26 103 219 190 58 44 177 220 89 32 166 220 78 44 197 190 36 103 229 97 44 211 151
144 229 121 26 113 226 171 45 51 175 227 135 33 60 175 229 160 54 31 111 207 223 150 58 26 77 165 224 216 150 73 28 38 92 161 213 229 207 159 103 56 30 27 45 77 116 153 185 208 223 229 229 224 216 207 199 191 185 181 180 180 184 189 196 205 214 222 228 229 225 212 191 160 123 84 50 29 28 53 99 156 206 229 213 158 88 35 31 84 166 224 215 139 53 28 92 191 228 160 55 32 123 221 197 78 28 125 226 171 43 59 196 208 69 43 186 208 59 59 212 170 28 126 227 76 60 222 128
123 229 143 28 92 217 190 60 38 155 229 156 43 45 154 229 180 71 26 90 191 229 171 76 26 59 144 215 225 172 93 36 30 72 139 199 228 219 180 126 74 39 26 34 59 93 130 164 192 212 224 229 229 225 220 213 208 203 200 198 199 202 206 212 218 224 228 229 226 215 197 170 137 99 63 36 26 37 71 123 178 219 228 197 134 66 27 42 107 187 229 199 114 38 36 117 209 221 136 40 44 149 228 177 57 37 150 229 147 32 80 212 190 50 60 205 190 42 80 223 146 26 152 217 55 81 229 102
99 224 166 37 70 203 207 80 29 130 227 179 60 33 129 222 200 94 26 68 170 229 192 99 31 42 118 199 229 193 118 50 26 53 114 179 221 228 200 151 98 55 30 27 42 70 104 139 170 194 212 223 228 229 228 225 221 218 216 215 215 217 220 224 227 229 229 225 215 198 175 144 110 74 45 27 29 52 95 150 200 228 220 175 107 47 26 60 135 207 228 177 88 28 52 145 222 207 108 29 63 175 229 150 40 53 177 226 118 26 107 225 166 35 84 220 165 30 107 229 117 30 179 200 38 109 228 75
0 212 190 53 50 182 221 106 26 103 217 201 83 26 102 209 217 121 34 48 143 222 211 127 44 30 91 177 227 212 146 71 29 36 86 152 206 229 217 178 126 77 42 26 30 49 77 110 142 170 193 209 220 226 229 229 229 228 227 226 226 227 229 229 229 227 221 212 196 174 147 115 81 52 31 26 41 75 125 178 218 229 203 146 79 32 33 85 165 222 218 149 62 26 76 174 229 184 79 26 89 200 221 120 28 77 201 212 88 28 138 229 135 26 114 229 135 26 139 226 87 44 203 175 27 140 218 0
0 192 211 76 34 155 229 136 30 75 198 218 112 27 74 187 227 151 50 32 112 206 225 157 65 26 64 148 216 225 175 100 41 27 60 121 183 222 228 202 157 107 63 35 26 33 53 80 110 140 165 186 202 213 221 225 228 229 229 229 229 229 228 226 222 215 204 189 169 143 114 84 55 34 26 34 62 106 157 203 228 220 178 113 53 26 50 117 193 229 198 115 40 34 107 200 226 154 53 32 122 219 202 87 26 109 220 189 60 41 170 224 102 28 148 227 101 31 172 213 58 68 222 142 27 173 198 0
0 163 225 107 26 122 227 168 45 50 171 228 145 39 49 157 229 182 75 26 80 180 229 187 95 31 42 114 194 229 202 133 63 27 39 88 151 204 228 221 188 141 93 55 32 26 34 53 78 105 132 155 175 190 202 210 215 219 221 221 221 219 216 211 203 192 177 158 135 108 81 55 35 26 31 54 93 141 189 222 228 200 144 79 33 31 77 153 216 225 168 81 27 53 143 221 211 118 33 51 158 229 173 57 36 146 229 157 37 66 200 206 68 42 182 213 68 50 201 187 36 101 229 105 39 203 166 0
0 128 229 143 29 87 213 198 71 32 136 227 179 62 31 122 218 209 109 31 52 147 222 212 131 49 28 79 163 221 222 169 95 40 27 57 115 175 217 229 213 176 130 85 51 31 26 33 49 71 95 118 139 157 171 182 191 196 199 200 199 197 191 184 173 159 141 120 97 73 51 34 26 30 50 85 130 178 215 229 214 168 105 49 26 49 114 188 229 206 130 51 27 85 180 229 183 80 26 82 192 225 136 34 60 182 224 118 26 102 222 176 41 70 211 185 41 81 223 151 26 141 223 68 65 223 127 0
0 91 220 179 46 55 187 220 106 26 98 212 208 95 26 84 194 226 148 49 32 108 201 227 169 79 27 49 124 199 229 201 134 66 28 34 77 137 191 223 228 207 168 124 83 51 32 26 30 43 60 80 99 117 132 145 155 161 165 167 166 162 155 146 134 118 101 81 61 44 31 26 32 51 83 125 170 208 228 221 185 128 68 30 33 82 155 216 226 174 90 30 44 125 210 222 144 48 34 123 218 205 94 26 96 212 203 78 31 144 229 135 27 109 227 146 26 122 229 108 32 181 200 40 103 229 85 0
0 56 195 209 77 33 149 229 147 35 61 183 226 137 36 51 158 228 186 82 26 69 166 227 203 119 43 29 83 164 221 223 175 104 47 26 45 95 153 201 227 226 203 166 124 85 55 35 26 27 35 47 61 76 90 102 112 119 123 124 123 119 112 103 91 77 62 48 35 27 26 35 55 86 125 168 205 227 225 196 144 85 39 27 58 124 194 229 205 131 53 26 76 169 228 197 100 28 60 167 229 170 56 35 141 228 167 44 54 185 218 91 30 154 226 101 30 166 217 67 57 213 162 26 148 216 49 0
0 0 157 227 119 26 105 221 188 62 35 141 228 179 64 29 113 213 216 126 38 39 122 209 225 163 75 27 48 120 194 229 209 149 81 35 27 56 108 163 207 228 225 203 168 130 93 63 42 30 26 28 34 43 52 61 69 75 79 80 79 75 70 62 53 43 34 28 26 30 42 63 94 131 171 205 226 227 202 155 98 48 26 44 99 170 222 223 167 85 30 43 121 206 225 157 59 28 102 205 220 123 31 65 185 224 120 27 94 217 187 51 54 196 204 59 55 205 185 36 98 229 114 33 192 182 0 0
0 0 111 226 165 39 63 193 218 104 26 94 209 213 106 27 69 178 229 172 70 26 77 172 228 202 121 45 28 74 152 214 228 192 128 65 30 31 64 116 168 208 228 226 207 176 141 106 77 54 38 29 26 26 29 33 37 41 43 44 43 41 37 33 29 26 26 29 38 54 77 108 143 178 209 227 227 204 161 106 56 27 35 81 149 209 229 194 118 46 28 80 170 228 200 107 31 51 152 227 188 75 27 111 218 197 72 32 144 229 140 28 97 224 163 31 99 227 137 26 149 221 67 64 222 134 0 0
0 0 65 202 205 73 33 148 229 154 39 53 170 229 156 48 37 130 220 210 117 35 41 123 207 226 170 84 30 39 102 177 224 222 177 112 55 27 34 69 118 168 206 227 228 213 188 157 126 97 73 55 42 33 29 26 26 26 26 26 26 26 26 26 29 33 42 55 74 98 127 159 190 215 229 225 202 160 109 60 29 31 69 132 195 229 211 147 69 26 51 131 211 224 155 60 27 95 198 225 139 38 49 163 229 150 37 62 192 216 88 30 151 228 110 27 152 224 85 42 196 188 34 113 228 82 0 0
0 0 34 158 228 123 26 96 215 199 76 28 118 220 201 90 26 79 185 229 169 69 26 72 165 226 211 136 58 26 56 125 194 228 215 165 101 50 26 35 68 115 163 201 223 229 221 203 178 151 125 101 82 67 55 47 41 38 36 35 36 38 41 47 55 67 83 102 126 153 180 205 223 229 221 196 155 106 60 30 29 62 120 184 225 221 169 92 34 34 97 184 229 193 100 30 52 150 226 194 84 26 95 208 211 95 26 113 224 175 44 60 200 203 59 53 201 192 42 84 226 135 27 169 205 40 0 0
0 0 0 103 223 176 47 50 175 226 130 31 67 184 227 145 43 39 133 220 211 122 39 36 110 196 229 188 107 41 28 72 144 206 229 209 157 97 48 26 33 63 107 152 190 216 228 228 217 200 179 158 137 119 104 92 84 77 74 73 74 78 84 93 105 120 139 159 181 202 219 228 227 213 184 144 98 55 29 29 60 115 177 221 226 184 111 46 27 71 155 221 217 140 51 30 101 201 224 141 41 44 153 229 166 47 47 171 226 118 26 114 227 152 29 104 228 138 26 142 225 77 52 214 155 0 0 0
0 0 0 54 189 217 95 26 119 224 185 63 32 129 223 197 88 26 76 181 229 179 81 26 58 144 216 223 165 85 32 34 86 157 212 229 206 155 97 51 27 30 55 93 135 173 203 221 229 228 219 207 192 177 164 152 142 135 131 130 131 136 143 153 165 179 194 208 221 228 229 219 199 167 127 84 48 27 31 62 115 174 219 228 193 126 57 26 54 130 206 228 173 80 26 63 162 228 189 81 26 93 205 216 105 26 97 216 194 61 42 174 221 91 32 165 220 78 44 198 189 35 106 229 94 0 0 0
0 0 0 27 132 229 155 36 63 188 223 120 29 71 186 227 149 47 35 122 213 220 141 52 28 84 172 226 213 145 69 27 40 95 164 214 229 207 159 103 57 30 27 44 75 112 149 181 205 220 228 229 226 220 212 205 198 193 190 189 190 193 199 205 213 220 226 229 227 219 202 176 143 105 67 38 26 35 68 120 176 218 228 197 134 66 27 43 109 189 229 197 110 36 39 122 212 218 129 36 48 157 229 168 50 42 161 229 135 28 92 219 179 41 72 214 177 35 96 228 128 27 170 206 43 0 0 0
0 0 0 0 71 204 207 81 29 129 226 181 62 32 125 221 203 99 27 63 163 228 198 107 35 38 108 191 229 201 130 59 26 44 100 165 214 229 210 167 115 68 37 26 33 55 85 118 150 177 198 213 222 227 229 229 228 227 226 226 226 227 228 229 229 227 221 211 195 173 144 112 78 49 30 27 43 80 131 183 221 228 198 138 71 29 37 95 174 226 212 136 52 28 88 186 229 171 66 27 105 211 212 102 26 95 213 200 71 35 158 227 113 26 137 229 111 29 163 217 65 61 218 149 0 0 0 0
0 0 0 0 31 146 229 146 34 66 190 223 124 30 63 176 229 165 60 28 97 195 228 173 80 27 51 129 204 229 192 120 54 26 45 99 162 210 229 217 180 132 85 49 30 26 37 57 83 111 137 159 178 193 204 211 216 220 221 222 221 219 216 210 202 191 175 156 132 105 77 52 33 26 33 58 99 148 195 225 226 194 135 71 30 34 87 164 221 221 157 70 26 63 157 226 202 103 28 63 173 229 157 45 46 164 229 138 30 84 213 191 52 56 200 198 50 67 216 165 28 127 227 80 0 0 0 0
0 0 0 0 32 79 208 205 80 28 124 224 189 72 28 108 211 217 124 36 42 130 215 221 149 61 26 64 144 212 228 187 116 53 26 43 93 153 203 228 224 196 155 110 71 43 28 26 34 50 69 90 109 127 142 154 163 169 173 174 173 169 162 152 140 124 106 85 65 46 32 26 31 49 81 123 169 208 228 221 185 127 67 29 34 84 158 217 225 171 86 29 47 131 214 220 138 44 37 131 222 199 86 26 106 218 196 68 35 155 228 122 26 122 229 132 26 137 227 93 39 194 187 32 0 0 0 0
0 0 0 0 0 32 147 229 150 37 59 179 227 141 38 47 152 227 192 89 26 63 158 225 209 128 49 27 74 153 216 227 185 117 55 26 38 81 138 190 222 229 213 181 141 102 68 44 30 26 28 36 47 59 71 82 91 97 101 102 100 96 89 80 69 57 45 34 27 26 33 50 77 113 154 193 221 229 212 170 113 58 27 36 86 157 215 227 179 97 34 37 110 199 228 166 66 26 93 199 223 131 34 59 179 226 126 28 89 215 191 54 52 193 206 61 54 204 187 37 97 229 114 0 0 0 0 0
0 0 0 0 0 33 74 203 211 92 26 106 215 206 95 26 78 187 228 163 63 26 84 179 229 197 114 42 29 79 157 216 227 189 124 62 29 32 66 118 170 209 228 226 206 176 141 107 77 55 39 30 26 26 28 32 35 38 40 41 40 38 35 31 28 26 26 32 42 60 85 117 152 187 215 229 223 196 149 94 47 26 42 93 162 217 227 182 103 38 32 95 185 229 187 90 27 65 170 229 171 59 32 131 226 180 55 42 166 227 117 26 121 229 139 26 124 229 111 30 174 207 47 0 0 0 0 0
0 0 0 0 0 0 29 134 228 168 48 43 155 229 172 60 30 112 210 220 136 45 32 103 193 229 188 105 38 30 80 156 214 228 196 136 75 35 27 49 93 143 187 217 229 225 208 183 155 126 100 79 62 49 41 35 31 29 28 28 29 30 32 36 43 52 66 84 107 134 164 192 215 228 226 207 170 121 72 36 26 52 106 172 220 225 180 104 40 30 87 174 228 201 110 33 46 141 223 200 92 26 88 203 215 101 26 107 222 180 47 57 196 205 62 51 199 195 44 82 225 136 0 0 0 0 0 0
0 0 0 0 0 0 40 59 186 223 118 28 76 193 224 135 38 45 142 223 206 113 35 39 117 202 229 183 101 38 30 77 149 209 229 207 154 93 47 26 34 65 108 153 191 216 228 228 217 200 180 159 139 121 106 95 86 80 77 76 77 81 88 98 110 126 145 165 187 206 222 229 226 208 177 135 89 49 27 33 68 125 186 225 222 173 99 39 30 83 168 226 209 125 42 35 117 211 218 124 33 56 170 229 148 37 60 188 220 98 27 134 229 131 26 125 229 116 28 165 215 58 0 0 0 0 0 0
0 0 0 0 0 0 0 26 107 219 195 75 28 115 217 207 103 28 63 166 229 192 97 30 46 126 206 228 182 103 40 28 68 136 198 228 218 176 119 67 34 26 40 72 111 150 184 209 224 229 228 221 210 199 188 177 169 163 160 159 160 165 171 180 191 203 214 223 229 228 219 200 172 134 94 56 31 27 48 92 150 203 229 214 161 89 35 31 85 167 225 213 135 49 29 99 197 227 151 49 36 135 225 187 66 33 141 229 154 34 74 209 194 53 58 203 191 43 80 224 144 0 0 0 0 0 0 0
0 0 0 0 0 0 0 59 39 154 229 158 45 43 150 228 186 77 26 82 183 229 181 86 28 49 129 206 228 186 110 46 26 56 118 182 222 227 199 151 98 55 30 26 40 67 99 133 164 189 207 220 226 229 229 228 225 223 222 222 222 224 226 228 229 229 225 216 201 180 152 120 85 54 32 26 40 75 125 179 218 229 201 142 75 30 35 92 172 225 213 139 54 27 87 185 229 172 66 27 105 211 212 101 26 96 214 198 68 36 161 227 110 26 141 228 106 30 168 214 60 0 0 0 0 0 0 0
0 0 0 0 0 0 0 0 32 69 192 222 121 30 65 177 229 164 60 28 97 194 229 173 81 27 50 127 203 229 194 123 56 26 43 95 158 208 229 219 185 138 91 54 32 26 34 52 76 103 128 151 170 186 197 205 211 215 216 217 216 214 209 203 193 180 164 143 118 92 66 43 29 26 40 70 114 163 206 228 220 179 117 57 26 43 105 181 227 211 137 55 27 80 176 229 185 82 26 82 192 225 134 33 62 185 223 113 26 108 224 169 37 77 216 176 35 91 226 138 0 0 0 0 0 0 0 0
0 0 0 0 0 0 0 0 97 26 105 216 204 90 26 88 197 225 146 48 32 108 201 228 171 81 28 47 119 196 229 205 141 73 31 31 69 126 182 219 229 214 181 139 97 62 39 27 26 34 47 63 80 96 110 122 131 138 141 142 140 136 128 118 105 90 73 56 41 30 26 31 48 78 117 161 200 225 227 200 149 88 40 26 57 123 194 229 205 130 52 27 79 172 229 193 94 27 66 174 229 161 49 40 152 229 155 37 64 197 210 76 36 170 221 84 38 184 206 51 0 0 0 0 0 0 0 0
0 0 0 0 0 0 0 0 0 62 34 139 227 181 67 28 108 209 219 132 42 35 113 202 228 173 85 30 41 106 183 227 217 165 97 44 26 44 89 144 192 222 229 216 188 153 117 84 58 40 30 26 26 30 36 42 47 51 53 54 53 49 45 39 33 28 26 27 34 47 69 99 134 172 204 226 228 207 165 110 58 28 34 79 148 209 229 193 117 45 28 83 174 228 197 101 29 56 159 229 181 67 29 121 223 188 62 37 157 228 126 26 113 228 146 27 117 229 118 0 0 0 0 0 0 0 0 0
0 0 0 0 0 0 0 0 0 155 40 51 167 229 160 51 34 124 217 214 124 39 36 113 201 228 180 95 34 33 88 164 218 227 190 129 69 32 28 54 99 149 191 219 229 223 205 179 150 122 97 76 59 48 39 34 31 29 28 28 28 29 32 36 42 52 66 85 108 135 165 193 216 228 226 205 168 118 69 34 27 54 111 176 222 224 175 98 37 32 92 180 229 196 103 31 51 149 226 194 84 26 97 209 210 92 26 118 226 170 41 66 205 197 53 60 207 184 37 0 0 0 0 0 0 0 0 0
0 0 0 0 0 0 0 0 0 0 124 29 71 188 226 142 42 40 135 220 211 122 39 35 108 195 229 191 111 43 27 67 138 201 229 214 166 106 55 28 30 55 95 139 179 208 225 229 224 210 193 174 155 138 123 111 102 96 93 92 94 99 106 117 130 146 164 183 202 218 228 229 218 193 157 113 69 37 26 43 88 149 204 229 210 150 76 29 40 107 190 229 190 99 30 50 144 224 202 97 26 79 194 222 119 27 85 209 202 71 36 165 225 100 29 157 223 84 0 0 0 0 0 0 0 0 0 0
0 0 0 0 0 0 0 0 0 0 0 98 26 89 201 221 129 37 45 140 221 211 125 42 32 97 184 229 205 133 60 26 46 105 173 219 228 201 151 96 52 29 28 47 79 116 152 183 206 221 228 229 226 220 213 206 200 195 192 192 193 197 202 209 216 223 228 229 225 214 195 167 132 94 58 33 26 42 80 135 189 224 224 184 117 53 26 55 129 204 229 180 90 28 52 145 223 205 104 28 67 181 228 142 35 61 187 221 105 26 122 228 149 28 103 227 144 0 0 0 0 0 0 0 0 0 0 0
0 0 0 0 0 0 0 0 0 0 0 197 79 27 104 210 217 122 35 46 139 220 215 134 49 28 82 167 224 219 160 85 34 30 70 133 192 225 226 197 150 101 59 33 26 34 54 80 110 138 163 183 199 210 218 223 226 227 228 228 228 227 224 221 214 205 191 173 150 123 93 64 40 27 28 48 85 134 184 220 228 202 146 80 34 31 79 155 218 223 163 76 26 59 152 224 204 106 29 61 171 229 158 45 46 164 229 136 29 86 215 188 49 59 203 194 47 0 0 0 0 0 0 0 0 0 0 0
0 0 0 0 0 0 0 0 0 0 0 0 183 67 29 113 214 214 120 35 44 133 216 220 148 61 26 63 143 211 228 189 119 55 26 40 88 148 199 226 226 202 162 118 78 48 31 26 30 43 60 78 97 113 128 140 149 155 158 159 157 152 144 134 120 104 86 68 50 35 26 27 40 66 104 148 191 221 229 208 160 99 47 26 49 112 185 228 211 140 59 26 71 164 227 200 103 29 59 167 229 168 54 37 145 229 161 41 59 192 214 81 34 165 223 88 0 0 0 0 0 0 0 0 0 0 0 0
0 0 0 0 0 0 0 0 0 0 0 0 0 173 59 31 118 214 215 124 38 39 121 207 226 166 79 28 44 113 188 228 214 159 92 41 26 47 94 148 195 223 229 214 186 150 114 82 56 39 29 26 27 31 36 42 47 51 53 54 52 49 44 39 33 28 26 27 34 49 71 101 137 174 207 226 227 205 161 106 55 27 36 84 153 212 228 188 111 42 30 90 180 229 191 94 27 62 167 229 173 60 32 131 226 180 55 42 167 226 115 26 125 229 134 0 0 0 0 0 0 0 0 0 0 0 0 0
0 0 0 0 0 0 0 0 0 0 0 0 0 0 167 56 31 116 212 218 133 44 33 104 194 229 188 105 39 30 79 153 213 229 199 140 79 37 26 46 87 136 180 212 228 227 214 191 164 137 111 89 72 58 48 41 37 34 33 33 34 36 39 45 54 66 82 103 127 154 182 207 224 229 219 191 148 98 53 28 33 71 132 194 228 214 154 77 29 43 115 199 229 176 80 26 69 173 229 173 62 30 122 222 191 68 33 145 229 144 30 90 220 174 0 0 0 0 0 0 0 0 0 0 0 0 0 0
0 0 0 0 0 0 0 0 0 0 0 0 0 0 229 166 57 30 110 207 223 148 55 27 83 173 227 210 138 62 26 47 110 179 223 225 191 134 78 39 26 37 68 109 150 186 212 226 229 225 214 200 184 169 156 144 135 129 126 125 128 133 141 151 164 179 194 209 221 229 228 217 195 161 120 78 43 26 35 70 126 184 224 224 181 111 47 26 67 148 217 222 154 63 26 82 183 229 167 60 30 120 220 198 78 28 128 227 166 40 65 202 202 60 0 0 0 0 0 0 0 0 0 0 0 0 0 0
0 0 0 0 0 0 0 0 0 0 0 0 0 0 0 229 170 63 28 98 197 228 167 73 26 60 143 214 226 175 98 39 28 65 129 190 225 225 192 142 90 50 29 27 44 71 105 138 168 192 210 221 227 229 229 227 225 223 222 222 223 224 227 229 229 228 224 214 198 176 148 114 80 50 30 27 44 82 134 186 222 227 194 132 66 27 41 104 183 228 205 125 45 31 101 197 227 156 53 32 123 220 200 83 27 116 223 182 52 48 181 219 88 0 0 0 0 0 0 0 0 0 0 0 0 0 0 0
0 0 0 0 0 0 0 0 0 0 0 0 0 0 0 0 229 178 73 26 81 180 229 189 99 33 39 107 188 229 209 145 73 30 32 74 134 190 224 227 204 163 117 75 44 28 26 36 53 75 99 121 141 157 171 181 188 193 196 196 194 190 184 175 162 146 127 105 82 59 40 28 27 39 67 108 155 198 226 226 195 139 76 33 31 76 150 213 227 176 91 30 44 127 212 221 139 44 37 131 222 198 83 26 110 220 192 63 38 162 227 113 0 0 0 0 0 0 0 0 0 0 0 0 0 0 0 0
0 0 0 0 0 0 0 0 0 0 0 0 0 0 0 0 0 228 191 88 26 62 157 224 211 132 52 26 69 147 212 228 192 126 63 28 33 71 126 179 216 229 220 194 157 119 84 56 38 28 26 29 36 44 53 62 69 74 77 77 75 71 64 56 47 38 30 26 27 34 51 76 110 149 187 217 229 219 184 131 75 34 28 63 129 196 229 206 134 57 26 69 159 225 207 116 34 46 146 226 192 78 27 110 218 196 71 33 148 229 135 0 0 0 0 0 0 0 0 0 0 0 0 0 0 0 0 0
0 0 0 0 0 0 0 0 0 0 0 0 0 0 0 0 0 0 223 206 111 33 43 126 209 226 170 85 30 38 98 172 222 225 184 121 63 30 30 58 104 154 195 221 229 222 203 177 148 120 95 75 59 47 39 34 31 29 28 28 29 30 33 37 45 55 70 89 113 141 170 198 219 229 224 200 160 110 62 31 29 62 121 186 226 219 164 86 32 38 106 192 229 184 88 27 62 165 229 180 68 28 115 219 197 74 31 139 229 150 0 0 0 0 0 0 0 0 0 0 0 0 0 0 0 0 0 0
0 0 0 0 0 0 0 0 0 0 0 0 0 0 0 0 0 0 0 212 220 140 50 29 90 179 228 206 132 57 26 51 116 184 225 224 186 129 74 37 26 39 72 113 154 189 214 227 229 224 212 198 182 167 154 142 134 128 125 124 127 132 140 151 164 179 194 209 222 229 228 217 194 160 119 76 42 26 35 72 129 187 225 223 178 107 44 27 70 152 219 220 149 59 27 87 188 229 162 55 32 126 223 193 72 30 135 229 159 0 0 0 0 0 0 0 0 0 0 0 0 0 0 0 0 0 0 0
0 0 0 0 0 0 0 0 0 0 0 0 0 0 0 0 0 0 0 0 192 229 173 78 26 55 136 210 227 182 106 43 26 58 120 183 223 227 199 151 99 57 31 26 38 63 95 127 158 183 202 216 224 228 229 229 228 227 226 226 227 228 229 229 229 225 218 206 187 163 133 100 67 41 27 30 54 97 150 199 227 222 180 114 53 26 51 121 197 229 192 106 35 39 120 210 221 137 41 41 143 227 184 65 32 137 228 163 0 0 0 0 0 0 0 0 0 0 0 0 0 0 0 0 0 0 0 0
0 0 0 0 0 0 0 0 0 0 0 0 0 0 0 0 0 0 0 0 0 162 227 204 119 42 30 87 169 223 220 166 93 39 27 56 111 171 214 229 217 184 141 97 61 37 26 28 39 55 75 96 115 132 146 157 165 171 173 174 171 167 159 149 135 118 99 79 59 41 29 26 35 58 93 138 182 217 229 213 169 108 52 26 45 105 179 226 214 146 63 26 67 160 226 202 105 30 58 165 229 169 55 36 145 229 161 0 0 0 0 0 0 0 0 0 0 0 0 0 0 0 0 0 0 0 0 0
0 0 0 0 0 0 0 0 0 0 0 0 0 0 0 0 0 0 0 0 0 0 123 208 226 166 79 28 44 112 187 228 216 162 94 43 26 45 90 144 191 221 229 217 191 157 121 89 62 43 32 26 26 28 32 37 41 44 46 46 45 42 38 33 29 26 26 31 41 59 85 117 153 189 216 229 222 191 143 88 42 26 47 103 173 222 223 170 89 32 39 112 199 228 170 71 26 83 189 227 148 43 45 158 229 154 0 0 0 0 0 0 0 0 0 0 0 0 0 0 0 0 0 0 0 0 0 0
0 0 0 0 0 0 0 0 0 0 0 0 0 0 0 0 0 0 0 0 0 0 0 79 171 227 208 133 56 26 55 124 192 228 217 170 109 56 28 31 59 102 149 189 216 229 227 215 195 172 148 126 106 90 77 68 61 57 55 54 56 60 66 76 88 104 123 145 169 193 213 226 229 217 190 150 102 58 30 29 60 116 178 222 224 179 105 41 29 80 166 225 210 126 42 35 119 213 216 120 31 60 176 228 140 0 0 0 0 0 0 0 0 0 0 0 0 0 0 0 0 0 0 0 0 0 0 0
0 0 0 0 0 0 0 0 0 0 0 0 0 0 0 0 0 0 0 0 0 0 0 0 0 118 200 229 190 113 47 26 58 122 187 225 224 190 137 83 44 26 31 55 89 127 162 191 212 224 229 228 224 217 209 202 196 192 189 189 191 195 201 208 216 223 228 229 225 213 193 164 128 90 55 31 26 45 87 142 195 227 221 176 107 46 26 63 141 212 226 168 77 26 63 161 228 193 87 26 83 196 222 0 0 0 0 0 0 0 0 0 0 0 0 0 0 0 0 0 0 0 0 0 0 0 0 0
0 0 0 0 0 0 0 0 0 0 0 0 0 0 0 0 0 0 0 0 0 0 0 0 0 0 64 146 214 226 181 107 46 26 51 107 169 214 229 214 177 129 84 49 30 26 36 55 79 105 130 152 170 185 196 204 209 213 214 214 213 210 205 197 186 172 154 132 107 80 55 36 26 30 50 85 132 180 217 229 209 160 95 42 26 59 130 201 229 192 109 37 35 110 201 226 155 55 31 116 216 208 0 0 0 0 0 0 0 0 0 0 0 0 0 0 0 0 0 0 0 0 0 0 0 0 0 0
0 0 0 0 0 0 0 0 0 0 0 0 0 0 0 0 0 0 0 0 0 0 0 0 0 0 0 29 80 160 218 226 182 114 54 26 38 80 136 187 220 229 216 187 149 111 77 51 35 27 26 30 38 48 57 65 72 77 80 80 78 73 66 58 48 39 31 26 27 34 51 77 111 150 188 218 229 218 182 128 72 33 29 66 133 199 229 202 129 52 26 75 166 227 202 108 31 52 155 228 184 0 0 0 0 0 0 0 0 0 0 0 0 0 0 0 0 0 0 0 0 0 0 0 0 0 0 0
0 0 0 0 0 0 0 0 0 0 0 0 0 0 0 0 0 0 0 0 0 0 0 0 0 0 0 0 0 33 86 161 216 228 195 135 75 35 26 48 89 138 182 213 228 227 214 192 165 139 114 92 74 61 51 44 39 37 35 35 37 39 44 51 60 74 91 113 138 165 192 214 228 228 211 178 133 83 43 26 40 87 151 207 229 202 134 60 26 56 138 213 223 154 60 27 92 194 227 0 0 0 0 0 0 0 0 0 0 0 0 0 0 0 0 0 0 0 0 0 0 0 0 0 0 0 0 0
0 0 0 0 0 0 0 0 0 0 0 0 0 0 0 0 0 0 0 0 0 0 0 0 0 0 0 0 0 0 33 32 79 148 206 229 214 168 112 62 32 26 42 74 112 151 184 208 223 229 228 223 214 204 194 185 178 173 170 170 173 178 185 194 204 214 223 228 229 223 207 182 148 109 70 39 26 35 70 123 180 221 227 191 125 58 26 51 123 201 229 183 92 29 51 145 223 205 0 0 0 0 0 0 0 0 0 0 0 0 0 0 0 0 0 0 0 0 0 0 0 0 0 0 0 0 0 0
0 0 0 0 0 0 0 0 0 0 0 0 0 0 0 0 0 0 0 0 0 0 0 0 0 0 0 0 0 0 0 0 38 27 62 122 182 221 228 206 165 116 72 41 27 28 42 64 90 117 142 163 181 194 204 211 216 218 219 219 218 216 211 204 194 181 163 141 116 89 62 40 27 28 44 78 124 173 213 229 214 167 103 47 26 54 123 196 229 197 115 40 33 104 197 228 0 0 0 0 0 0 0 0 0 0 0 0 0 0 0 0 0 0 0 0 0 0 0 0 0 0 0 0 0 0 0 0
0 0 0 0 0 0 0 0 0 0 0 0 0 0 0 0 0 0 0 0 0 0 0 0 0 0 0 0 0 0 0 0 0 0 52 26 39 83 139 189 221 229 215 185 148 109 76 50 34 27 26 31 38 48 57 66 72 77 80 80 77 72 65 57 47 38 30 26 27 35 52 79 113 153 191 219 229 216 179 125 69 32 30 70 137 202 229 199 124 49 27 79 170 228 0 0 0 0 0 0 0 0 0 0 0 0 0 0 0 0 0 0 0 0 0 0 0 0 0 0 0 0 0 0 0 0 0 0
0 0 0 0 0 0 0 0 0 0 0 0 0 0 0 0 0 0 0 0 0 0 0 0 0 0 0 0 0 0 0 0 0 0 0 0 82 39 26 43 81 129 174 208 226 229 219 199 175 149 124 102 84 69 59 51 46 43 41 41 43 46 51 59 70 85 104 126 151 177 202 220 229 224 203 166 119 71 36 26 49 101 165 216 228 191 119 49 26 69 154 221 0 0 0 0 0 0 0 0 0 0 0 0 0 0 0 0 0 0 0 0 0 0 0 0 0 0 0 0 0 0 0 0 0 0 0 0
0 0 0 0 0 0 0 0 0 0 0 0 0 0 0 0 0 0 0 0 0 0 0 0 0 0 0 0 0 0 0 0 0 0 0 0 0 0 132 79 41 26 33 57 92 130 165 193 213 225 229 228 223 217 209 202 196 192 190 190 192 196 202 210 217 224 229 229 224 211 190 160 124 85 51 30 27 49 93 149 200 228 218 169 99 41 27 71 150 217 0 0 0 0 0 0 0 0 0 0 0 0 0 0 0 0 0 0 0 0 0 0 0 0 0 0 0 0 0 0 0 0 0 0 0 0 0 0
0 0 0 0 0 0 0 0 0 0 0 0 0 0 0 0 0 0 0 0 0 0 0 0 0 0 0 0 0 0 0 0 0 0 0 0 0 0 0 0 192 148 101 62 37 26 29 42 62 85 109 131 150 166 178 188 194 198 200 200 198 193 187 177 164 148 128 106 82 59 39 27 27 41 70 112 160 202 227 224 189 130 69 30 34 85 161 219 0 0 0 0 0 0 0 0 0 0 0 0 0 0 0 0 0 0 0 0 0 0 0 0 0 0 0 0 0 0 0 0 0 0 0 0 0 0 0 0
0 0 0 0 0 0 0 0 0 0 0 0 0 0 0 0 0 0 0 0 0 0 0 0 0 0 0 0 0 0 0 0 0 0 0 0 0 0 0 0 0 0 0 215 187 152 117 85 60 42 31 26 26 28 32 37 41 44 45 45 44 40 36 32 28 26 27 32 44 64 91 124 160 194 220 229 218 184 133 78 37 26 55 115 183 0 0 0 0 0 0 0 0 0 0 0 0 0 0 0 0 0 0 0 0 0 0 0 0 0 0 0 0 0 0 0 0 0 0 0 0 0 0 0 0 0 0 0
0 0 0 0 0 0 0 0 0 0 0 0 0 0 0 0 0 0 0 0 0 0 0 0 0 0 0 0 0 0 0 0 0 0 0 0 0 0 0 0 0 0 0 0 0 0 229 226 215 197 177 157 138 122 108 98 90 85 83 83 85 91 99 110 124 141 161 181 201 218 228 228 216 191 153 108 64 34 26 49 98 160 0 0 0 0 0 0 0 0 0 0 0 0 0 0 0 0 0 0 0 0 0 0 0 0 0 0 0 0 0 0 0 0 0 0 0 0 0 0 0 0 0 0 0 0 0 0
0 0 0 0 0 0 0 0 0 0 0 0 0 0 0 0 0 0 0 0 0 0 0 0 0 0 0 0 0 0 0 0 0 0 0 0 0 0 0 0 0 0 0 0 0 0 0 0 0 0 205 217 225 228 229 229 228 227 226 226 227 228 229 229 228 223 215 201 181 155 125 91 60 36 26 34 63 109 0 0 0 0 0 0 0 0 0 0 0 0 0 0 0 0 0 0 0 0 0 0 0 0 0 0 0 0 0 0 0 0 0 0 0 0 0 0 0 0 0 0 0 0 0 0 0 0 0 0
0 0 0 0 0 0 0 0 0 0 0 0 0 0 0 0 0 0 0 0 0 0 0 0 0 0 0 0 0 0 0 0 0 0 0 0 0 0 0 0 0 0 0 0 0 0 0 0 0 0 0 0 0 0 0 0 121 126 129 129 125 120 111 100 86 71 56 42 31 26 29 43 0 0 0 0 0 0 0 0 0 0 0 0 0 0 0 0 0 0 0 0 0 0 0 0 0 0 0 0 0 0 0 0 0 0 0 0 0 0 0 0 0 0 0 0 0 0 0 0 0 0 0 0 0 0 0 0
